{
  "stages": ["inquiry", "chargeback", "rebuttal", "arbitration"],
  "reasons": {
    "fraud": {
      "inquiry": {
        "merchant_days": 7,
        "issuer_days": 14,
        "evidence": { "proof of purchase": ["receipt", "invoice"] }
      },
      "chargeback": {
        "merchant_days": 20,
        "issuer_days": 30,
        "evidence": {
          "proof of purchase": ["receipt", "invoice"],
          "proof of identity": ["3ds_record", "address_match"]
        }
      },
      "rebuttal": {
        "merchant_days": 10,
        "issuer_days": 10,
        "evidence": { "reply to the issuer": ["rebuttal_letter"] }
      },
      "arbitration": {
        "merchant_days": 5,
        "evidence": { "summary of the case": ["case_file"] }
      }
    },
    "not_received": {
      "chargeback": {
        "merchant_days": 15,
        "issuer_days": 30,
        "evidence": {
          "proof of purchase": ["receipt", "invoice"],
          "proof of delivery": ["tracking", "signature"]
        }
      },
      "rebuttal": {
        "merchant_days": 10,
        "issuer_days": 10,
        "evidence": {
          "proof of handover": ["signature"],
          "reply to the issuer": ["rebuttal_letter"]
        }
      },
      "arbitration": {
        "merchant_days": 5,
        "evidence": { "summary of the case": ["case_file"] }
      }
    }
  }
}
