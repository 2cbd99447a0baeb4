ann is Silver on 2026-06-01: dropped one level from Gold at the yearly review
  This year (2026-01-01 to 2026-12-31): spent 89.50 in 1 visit
  Lifetime: spent 1,139.50 in 3 visits
  Claims:
    Silver from 2026-01-01 through 2026-12-31: dropped one level from Gold at the yearly review
  Ended claims:
    Silver from 2024-03-02 through 2025-12-31: met the threshold in qualifying year 2024
    Gold from 2024-09-14 through 2025-12-31: met the threshold in qualifying year 2024
  To keep Silver, and not drop to Member on 2027-01-01:
    spend 160.50 more by 2026-12-31 (yearly threshold)
    or spend 3,860.50 more by 2026-12-31 (lifetime threshold)
  To move up:
    Gold: spend 910.50 more and make 1 more visit by 2026-12-31 (yearly threshold)
    Platinum: spend 2,910.50 more and make 2 more visits by 2026-12-31 (yearly threshold)

bob is Platinum on 2026-06-01: lent by trial summer
  This year (2026-01-01 to 2026-12-31): spent 320.00 in 1 visit
  Lifetime: spent 320.00 in 1 visit
  Claims:
    Platinum from 2026-05-01 through 2026-07-31: lent by trial summer
    Silver from 2026-05-09 through 2027-12-31: met the threshold in qualifying year 2026
  To keep Platinum, and not drop to Silver on 2026-08-01:
    spend 480.00 more and make 1 more visit by 2026-07-31 (target of trial summer)
    or spend 2,680.00 more and make 2 more visits by 2026-07-31 (yearly threshold)
  To keep Silver as the earned tier, and not drop to Member on 2028-01-01:
    spend 250.00 more and make 1 more visit by 2027-12-31 (yearly threshold, counting from 2027-01-01)
    or spend 680.00 more and make 1 more visit by 2026-12-31 (yearly threshold), which earns Gold
    or spend 480.00 more and make 1 more visit by 2026-07-31 (target of trial summer), which earns Platinum
    or spend 4,680.00 more by 2027-12-31 (lifetime threshold)
  To move up from Silver as the earned tier:
    Gold: spend 680.00 more and make 1 more visit by 2026-12-31 (yearly threshold)
    Platinum: spend 480.00 more and make 1 more visit by 2026-07-31 (target of trial summer)
    Platinum: spend 2,680.00 more and make 2 more visits by 2026-12-31 (yearly threshold)

cho is Silver on 2026-06-01: met the lifetime threshold
  This year (2026-01-01 to 2026-12-31): spent 0.00 in 0 visits
  Lifetime: spent 5,000.00 in 2 visits
  Claims:
    Silver from 2021-11-05 for life: met the lifetime threshold
  Ended claims:
    Silver from 2019-06-30 through 2020-12-31: met the threshold in qualifying year 2019
    Silver from 2021-11-05 through 2022-12-31: met the threshold in qualifying year 2021
  Silver needs no renewal.
  To move up:
    Gold: spend 1,000.00 more and make 2 more visits by 2026-12-31 (yearly threshold)
    Platinum: spend 3,000.00 more and make 3 more visits by 2026-12-31 (yearly threshold)
