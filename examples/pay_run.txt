ann: pay 120.00, owes 0.00
  A1 2026-11-02 Luigi's 138.00: 120.00 allowed, 18.00 refused, 0.00 pending, 0.00 allowed before
    Dinner for two (meals) 120.00: allowed [3.3]
      60.00 for ann on 2026-11-02
      60.00 for bob on 2026-11-02
    Wine (alcohol) 18.00: forbidden [7.1]
      [7.1] alcohol is forbidden: nothing clears it
  A2 2026-11-04 Park Hotel 482.00: 0.00 allowed, 20.00 refused, 462.00 pending, 0.00 allowed before
    Room (lodging) 460.00: over the limit [4.2, 2.1]
      230.00 for ann on 2026-11-02
      230.00 for ann on 2026-11-03
      [4.2] ann is 10.00 over 220.00 a day on 2026-11-02: needs approval by director
      [4.2] ann is 10.00 over 220.00 a day on 2026-11-03: needs approval by director
      [2.1] the purchase comes to 482.00, which is above 25.00: needs the receipt
    Breakfast (meals) 22.00: awaiting evidence [2.1]
      [2.1] the purchase comes to 482.00, which is above 25.00: needs the receipt

bob: pay 0.00, owes 9.00
  B1 2026-11-02 Noodle Bar 24.00: 15.00 allowed, 9.00 refused, 0.00 pending, 24.00 allowed before
    Lunch (meals) 24.00: over the limit [3.3]
      [3.3] bob is 9.00 over 75.00 a day on 2026-11-02, with 60.00 already spent: needs approval by manager
