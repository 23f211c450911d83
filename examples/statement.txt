ann: 120.00 allowed, 38.00 refused, 462.00 pending
  A1 2026-11-02 Luigi's 138.00: 120.00 allowed, 18.00 refused, 0.00 pending
    Dinner for two (meals) 120.00: allowed [3.3]
      60.00 for ann on 2026-11-02
      60.00 for bob on 2026-11-02
    Wine (alcohol) 18.00: forbidden [7.1]
      [7.1] alcohol is forbidden: nothing clears it
  A2 2026-11-04 Park Hotel 482.00: 0.00 allowed, 20.00 refused, 462.00 pending
    Room (lodging) 460.00: over the limit [4.2, 2.1]
      230.00 for ann on 2026-11-02
      230.00 for ann on 2026-11-03
      [4.2] ann is 10.00 over 220.00 a day on 2026-11-02: needs approval by director
      [4.2] ann is 10.00 over 220.00 a day on 2026-11-03: needs approval by director
      [2.1] the purchase comes to 482.00, which is above 25.00: needs the receipt
    Breakfast (meals) 22.00: awaiting evidence [2.1]
      [2.1] the purchase comes to 482.00, which is above 25.00: needs the receipt

bob: 155.00 allowed, 89.00 refused, 60.00 pending
  B1 2026-11-02 Noodle Bar 24.00: 15.00 allowed, 9.00 refused, 0.00 pending
    Lunch (meals) 24.00: over the limit [3.3]
      [3.3] bob is 9.00 over 75.00 a day on 2026-11-02, with 60.00 already spent: needs approval by manager
  B2 2026-11-03 Gadget Barn 140.00: 140.00 allowed, 0.00 refused, 0.00 pending
    Monitor, part 1 (equipment) 140.00: allowed [6.1]
  B3 2026-11-03 GADGET-BARN 140.00: 0.00 allowed, 80.00 refused, 60.00 pending
    Monitor, part 2 (equipment) 140.00: over the limit [6.1, 6.2]
      [6.1] bob is 80.00 over 200.00 a purchase on 2026-11-03, with 140.00 already spent: needs approval by manager
      [6.2] the purchase comes to 280.00, which is above 150.00: needs approval by it desk
