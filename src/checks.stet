// Finds what a statement's reader should check: the places that refused rows name, and the
// documents that nothing accepts.
part of rounds

// Says that a refusal casts doubt on `place`: the dispute that it names, if the statement has that,
// and otherwise the payment.
spec fn Statement.is_doubted(self, place: Place, refusal: Refusal) -> Bool {
  named = refusal.named else return false
  is_dispute_shown = named.dispute is some(id) and has_dispute(@accounts, named.payment, id)
  @accounts.any(account => account.id == named.payment)
    and place.payment == named.payment
    and place.dispute == if is_dispute_shown { named.dispute } else { none }
}

spec fn Statement.doubting_lines(self, place: Place, refused: [Refusal]) -> [Int] {
  refused.filter(refusal => @is_doubted(place, refusal)).map(refusal => refusal.line)
}

// Returns the payments and disputes that may be wrong, each with the refused lines that name it.
pub fn Statement.marks(self) -> Map<Place, List<Int>> {
  // Each refusal is marked once where it casts doubt, and nowhere else.
  claim every place: Place {
    is_permutation(result.get(place) else [], @doubting_lines(place, @refused))
  }

  claim every _, lines in result { lines.is_sorted() }

  if @refused.is_empty() { return Map() }  // This saves listing every dispute.
  shown = places_in(@accounts)
  var marks = Map<Place, List<Int>>()
  for done, refusal in @refused {
    invariant every key: Place {
      (marks.get(key) else []) == @doubting_lines(key, @refused[..done])
    }

    named = refusal.named else continue
    place = if shown.has(named) { named } else { Place { payment: named.payment } }
    if shown.has(place) { marks.get_or_insert(place, []).push(refusal.line) }
  }

  for _, edit lines in marks { lines.sort() }
  marks
}

spec fn Account.shows(self, place: Place) -> Bool {
  @id == place.payment and if place.dispute is some(id) { @payment.disputes.has(id) } else { true }
}

fn places_in(accounts: [Account]) -> Set<Place> {
  claim every place: Place {
    result.has(place) == accounts.any(account => account.shows(place))
  }

  var places = Set<Place>()
  for done, account in accounts {
    invariant every place: Place {
      places.has(place) == accounts[..done].any(one => one.shows(place))
    }

    places.put(Place { payment: account.id })
    places.extend(account.payment.disputes.keys()
      .map(id => Place { payment: account.id, dispute: id }))
  }

  places
}

// Returns the documents in a dispute's file that can never meet anything, in the file's order.
pub fn Statement.unknown_documents(self, dispute: Dispute) -> List<Text> {
  claim every document: Text {
    result.has(document) == (dispute.documents.has(document) and not @known_documents.has(document))
  }

  dispute.documents.filter(document => not @known_documents.has(document)).into_list()
}
