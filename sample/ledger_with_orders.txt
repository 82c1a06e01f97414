Ledger at 2027-03-15T12:00:00Z
Deadlines: 2 met, 0 missed, 1 pending, 1 accepted, 1 vacated. Receipts: 1 unmatched, 1 repeated.

Deadlines
CASE          DOCUMENT      DUE         STATUS    FILED
1:27-cv-0101  Answer        2027-03-14  met       2027-03-14T23:59:59-04:00
1:27-cv-0101  Disclosures   2027-04-16  pending
3:27-cv-0202  Opposition    2027-03-14  accepted  2027-03-15T00:00:00-07:00
3:27-cv-0202  Witness list  2027-03-29  vacated
1:27-cv-0303  Reply         2027-03-15  met       2027-03-15T12:30:00+10:00

Next deadlines
CASE          DOCUMENT       DUE         STATUS
1:27-cv-0101  Disclosures    2027-04-16  pending
3:27-cv-0202  (nothing due)
1:27-cv-0303  (all met)

Orders
CASE          DOCUMENT      DUE         ENTERED     ORDER
1:27-cv-0101  Disclosures   2027-04-02  2027-03-08  moved to 2027-04-16
3:27-cv-0202  Opposition    2027-03-14  2027-03-15  accepted
3:27-cv-0202  Witness list  2027-03-29  2027-03-10  vacated

Receipts that matched nothing
FILED                 REASON        RECEIPT
2027-03-15T01:12:00Z  unknown case  1:27-cv-0999, Answer
