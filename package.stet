stet 55 sha384:26ddffcae810c9e652173bd82c143449b901fbec22662ef3d37be99e9c436ea6b13803723d2f2c6d0cbd96cded67af8a

// All that this program may access. If its code needs more, stet check says what to add.
limits src/main.stet
  may listen on ($HOST or 127.0.0.1):($PORT or 8080)
  may connect to $DATABASE_URL

  // One file says which rows a statement can reach. Only the modules that compare or show several
  // lenders' rentals may ask it for everyone's.
  only src/access may use server/tables
  only src/handovers, src/obstacles, src/overview, src/retracing, src/shoots, src/sightings, src/transfers, src/undoing, src/untangling may use src/access.all_bookings
  only src/handovers, src/obstacles, src/retracing, src/sightings may use src/access.all_lines
  only src/corrections may use src/access.all_written_lines
  only src/overview, src/transfers may use src/access.all_names
  only src/charge_guards, src/handovers, src/obstacles, src/overview, src/recounting, src/retracing, src/returns, src/sightings, src/transfers, src/undoing, src/untangling may use src/access.all_shortages
  only src/charge_guards, src/recounting, src/retracing, src/returns, src/sightings, src/transfers, src/undoing, src/untangling may use src/access.all_surpluses
  only src/refunds may use src/access.all_charges
  only src/recounting, src/undoing, src/untangling may use src/refunds.stet
  only src/recounting, src/retracing may use src/undoing.stet
  nobody may use db.unchecked
