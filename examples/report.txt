Disputes on 2027-01-06

Turn      Due         Payment  Dispute  Stage        Contested
merchant  2027-01-08  P-1002   D-2      chargeback      100.00
network   -           P-1001   D-1      arbitration     400.00

Payment P-1001: paid 480.00, refunded 0.00
  Disputed 480.00 = won 80.00 + conceded 0.00 + lost 0.00 + contested 400.00
  Dispute D-1: fraud, at arbitration
    Next: the network rules on 400.00
    On file: invoice, 3ds_record, rebuttal_letter, case_file
    Note: the notice of 2026-11-16 asked for 400.00, which left 400.00 contested

Payment P-1002: paid 120.00, refunded 30.00
  Disputed 120.00 = won 0.00 + conceded 20.00 + lost 0.00 + contested 100.00
  FLAG: 30.00 already refunded is claimed again
  Dispute D-2: not_received, at chargeback
    Next: the merchant submits evidence by 2027-01-08 (in 2 days), or loses 100.00
    Needed: proof of delivery (tracking or signature)
    On file: receipt
    Note: the reason changed from fraud to not_received on 2026-12-24

Payment P-1003: paid 75.50, refunded 0.00
  Disputed 75.50 = won 25.50 + conceded 0.00 + lost 50.00 + contested 0.00
  Dispute D-3: fraud, at inquiry
    Over: the merchant missed the deadline of 2026-12-22
    Note: the submission of 2026-12-23 came after the dispute was over
