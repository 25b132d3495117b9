// A family's choice of lamps at the read-back, and what it comes to. No place is taken or freed
// here.
part of dialogue

// `who` is a person's number, or "all". `key` is made from the lamp's name as it was heard.
fn Draft.with_lamp(self, offers: [Offer], who: Str, key: Str) -> Draft {
  claim if succeeds {
    lights(offers, self, who, key, result) and result.has_household_of(self)
  }

  named = @named_by(who)
  holders = List.filled_by(@holders.size, i => if named.has(i) {
    @lit(offers, @holders[i], key)
  } else {
    @holders[i]
  })

  Draft { ..self, holders }
}

fn Draft.lit(self, offers: [Offer], take holder: Holder, key: Str) -> Holder {
  claim if succeeds {
    result.origin == holder.origin and gains(offers, self, holder, key, result.lamps)
  }

  claim if offers.any(offer => offer.key() == key) { succeeds }

  if holder.lamps.any(lamp => lamp.key == key) { return holder }

  // A lamp that was only just given up comes back with its place and price.
  lamp = @confirmed_lamps(holder.origin, @year).first_where(it => it.key == key)
    else lamps.find(offers, key)?.unplaced()
    else fail Mistake.no_such_lamp
  Holder { ..holder, lamps: lamps.in_order(offers, holder.lamps + [lamp]) }
}

fn Draft.without_lamp(self, offers: [Offer], who: Str, key: Str) -> Draft {
  claim if succeeds {
    unlights(self, who, key, result) and result.has_household_of(self)
  }

  named = @named_by(who)

  // The temple may have dropped a lamp that the family still has.
  is_held = @opened is some(seen)
    and seen.lights.any(((id, _)) => id.year == @year and id.spot().lamp == key)
  if not is_held and lamps.find(offers, key) is none { fail Mistake.no_such_lamp }

  holders = List.filled_by(@holders.size, i => {
    holder = @holders[i]
    if named.has(i) {
      Holder { ..holder, lamps: holder.lamps.filter(lamp => lamp.key != key) }
    } else {
      holder
    }
  })

  Draft { ..self, holders }
}

fn Draft.with_last_years_lamps(self, offers: [Offer]) -> Draft {
  claim if succeeds {
    repeats(offers, self, result) and result.has_household_of(self)
  }

  claim succeeds == any holder in @holders {
    any last: Lamp { is_repeatable(offers, self, holder, last) }
  }

  if @holders.all(holder => @last_years_lamps(offers, holder).is_empty()) {
    fail Mistake.nothing_to_repeat
  }

  Draft { ..self, holders: @holders.map(holder => @renewed(offers, holder)) }
}

fn Draft.renewed(self, offers: [Offer], holder: Holder) -> Holder {
  claim succeeds and result.origin == holder.origin
  claim if succeeds { is_harmless(self, holder, result.lamps) }
  claim if succeeds { renews(offers, self, holder, result.lamps) }

  last_years = @last_years_lamps(offers, holder)
  var lit = holder
  for done, last in last_years {
    invariant lit.origin == holder.origin
    invariant every was in holder.lamps { lit.lamps.has(was) }
    invariant every i in 0..done {
      any lamp in lit.lamps { lamp.key == last_years[i].key }
    }

    invariant every lamp in lit.lamps {
      is_kept_or_lit(offers, self, holder, lamp)
        and (holder.lamps.has(lamp) or any it in last_years { it.key == lamp.key })
    }

    lit = @lit(offers, lit, last.key)
  }

  prove every lamp in lit.lamps {
    if can_repeat(offers, self, holder, lamp.key) {
      is_renewed(offers, self, holder, with_wish(offers, last_years, lamp))
    }
  } by {
    renewal_of(offers, self, holder, last_years, lamp, with_wish(offers, last_years, lamp))
  }

  Holder { ..lit, lamps: lit.lamps.map(lamp => with_wish(offers, last_years, lamp)) }
}

// A lamp that has no place yet asks for last year's, if the wall still goes that far.
fn with_wish(offers: [Offer], last_years: [Lamp], lamp: Lamp) -> Lamp {
  claim if (every last in last_years { last.place is not none })
      and (any last in last_years { last.key == lamp.key })
      and (any offer in offers { offer.key() == lamp.key }) {
    any last in last_years {
      last.key == lamp.key and asks_for(offers, last, lamp, result)
    }
  }

  if lamp.place is none
      and last_years.first_where(last => last.key == lamp.key)?.place is some(wish)
      and lamps.find(offers, lamp.key) is some(offer)
      and wish <= offer.places {
    return Lamp { ..lamp, wish }
  }

  lamp
}

// Those that the temple has dropped are left out.
fn Draft.last_years_lamps(self, offers: [Offer], holder: Holder) -> List<Lamp> {
  claim every lamp: Lamp {
    result.has(lamp) == is_repeatable(offers, self, holder, lamp)
  }

  @confirmed_lamps(holder.origin, @year - 1)
    .filter(lamp => lamps.find(offers, lamp.key) is not none)
}

// Everyone starts a year with just the lamps that were confirmed for it.
fn Draft.starting(self, offers: [Offer], year: Int) -> Draft {
  claim drops_choices(self, result) and result.year == year and result.has_household_of(self)

  holders = @holders.map(holder => Holder {
    ..holder,
    lamps: lamps.in_order(offers, @confirmed_lamps(holder.origin, year)),
  })

  Draft { ..self, year, holders }
}

// This is none if the household has no lamps for the year, and wants none.
fn Draft.bill(self) -> Bill? {
  claim is_bill_for(self, result)

  has_lamps = @opened is some(seen) and seen.has_lamps(@year)
  if not has_lamps and @holders.all(holder => holder.lamps.is_empty()) { return none }

  total = @holders.sum(holder => holder.lamps.sum(lamp => lamp.price))
  Bill { total, due: total - (@opened?.charged(@year) else 0) }
}

// The old numbers that the read-back marks as someone else's.
pub fn Draft.occupied(self) -> Occupied { @opened?.occupied(@year, @holders) else Set() }

fn Draft.confirmed_lamps(self, origin: Size?, year: Int) -> List<Lamp> {
  claim every lamp: Lamp {
    result.has(lamp) == was_confirmed(@opened, origin, year, lamp)
  }

  if @opened is some(seen) and origin is some(index) { seen.lamps_of(index, year) } else { [] }
}

fn Draft.named_by(self, who: Str) -> List<Int> {
  claim if succeeds {
    every i in 0..@holders.size { result.has(i) == is_named(who, i) }
  }

  if who == "all" { List.filled_by(@holders.size, index => index) } else { [@index_of(who)] }
}

spec fn Draft.has_household_of(self, before: Draft) -> Bool {
  @family == before.family and @opened == before.opened and @holders.size == before.holders.size
}

// Names the lamp that `is_renewed` says there is.
proof fn renewal_of(
  offers: [Offer],
  draft: Draft,
  holder: Holder,
  last_years: [Lamp],
  lit: Lamp,
  lamp: Lamp,
) {
  require is_kept_or_lit(offers, draft, holder, lit)
  require every last in last_years { is_repeatable(offers, draft, holder, last) }
  require any last in last_years { last.key == lit.key and asks_for(offers, last, lit, lamp) }
  claim is_renewed(offers, draft, holder, lamp)
}
