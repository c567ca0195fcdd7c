// Why a camera's bookings keep the plan's rules, given that its diary does.

part of ledger

// Whether the bookings have each of this camera's entries, and only shots that are its own.
spec fn Ledger.has_shots_of(self, satellite: Size, bookings: [Booking]) -> Bool {
  satellite < @diaries.size
    and (every entry: Entry {
      if @diaries[satellite].has(entry) {
        any booking in bookings { booking.order == entry.order }
      }
    })
    and every booking in bookings {
      booking.order < @outcomes.size
        and booking.shot.satellite == satellite
        and identical(@outcomes[booking.order], :shot(booking.shot))
    }
}

// Whether it has the order and the shot of the entry at `i`, and the turn from the one before.
spec fn Ledger.is_booking_for(self, booking: Booking, entries: [Entry], i: Int) -> Bool {
  0 <= i < entries.size
    and booking.order == entries[i].order
    and booking.order < @outcomes.size
    and identical(@outcomes[booking.order], :shot(booking.shot))
    and if i == 0 {
      booking.turn == 0.0
    } else {
      (a, b) = (entries[i - 1].aim.sight, entries[i].aim.sight)
      a.turn_to(b) returns _ and identical(booking.turn, F64(a.turn_to(b)))
    }
}

proof fn keeps_diary_rules(books: Ledger, satellite: Size, entries: [Entry], bookings: [Booking]) {
  require satellite < books.diaries.size, books.diaries[satellite].is_listed_by(entries)
  require bookings.size == entries.size
  require every i, booking in bookings { books.is_booking_for(booking, entries, i) }

  spec camera = books.cameras[satellite]
  claim books.has_shots_of(satellite, bookings)
  claim can_be_flown(bookings, books.taken, satellite, camera, books.orders)

  // Each booking has its entry's aim, so what the diary says of the entries is true of them.
  prove every i, booking in bookings {
    booking.shot.second.seconds() == entries[i].aim.second
      and identical(booking.aim(camera, books.orders), some(entries[i].aim))
  }

  prove every j in 0..entries.size {
    every i in 0..j { camera.has_time(entries[i].aim, entries[j].aim) }
  }

  prove leave_time(bookings, camera, books.orders)

  // The history has an aim for each of this camera's taken shots.
  history = books.diaries[satellite].history
  prove every booking in bookings {
    booking.aim(camera, books.orders) is some(aim) and history.is_clear_of(aim, camera)
  }

  prove every shot in books.taken {
    if shot.satellite == satellite {
      any aim in history.aims { identical(aim_at(shot.site, shot.second, camera), some(aim)) }
    }
  }

  have_same_counts(bookings, entries)
}

// Each day has as many bookings as entries.
proof fn have_same_counts(bookings: [Booking], entries: [Entry]) {
  require bookings.size == entries.size
  require every i, booking in bookings { booking.shot.day() == entries[i].aim.day() }

  claim every day: Int {
    bookings.count(it => it.shot.day() == day) == entries.count(it => it.aim.day() == day)
  }

  if bookings.size > 0 { have_same_counts(bookings[1..], entries[1..]) }
}
