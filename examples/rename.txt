Round 1
  Review 1 for bo: 2 files, 210 lines
    120  core/money.go
     90  core/money_test.go

  Review 2 for ann: 1 file, 10 lines
    10  README.md

Round 2
  Review 3 for dee: 1 file, 200 lines, after review 1
    200  web/cart.ts

  Review 4 for cy: 2 files, 450 lines, after review 1 (flagged)
    260  billing/invoice.go
    190  billing/tax.go

Round 3
  Review 5 for dee: 1 file, 220 lines, after review 1
    220  web/checkout.ts

Round 4
  Review 6 for dee: 1 file, 210 lines, after review 1
    210  web/receipt.ts

8 files and 1,300 changed lines, in 6 reviews over 4 rounds.

Flagged:
  Review 4 has 450 lines (limit 400), because its 2 files depend on each other.

Owners who will hold things up:
  dee has 630 lines to review, and capacity for 250 a round.
    Nobody else may approve 630 of those lines.
    Work in reviews 5 and 6 waits for them to have room.
