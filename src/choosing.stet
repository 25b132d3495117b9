// A family's choice of lamps at the read-back, and what it comes to. No place is taken or freed
// here.
part of dialogue

// `who` is a person's number, or "all". `key` is the lamp's name as it was heard.
fn Draft.with_lamp(self, offers: [Offer], who: Str, key: Str) -> Draft {
  var holders = @holders
  for index in @indexes_of(who) {
    holder = @holders[index]
    if holder.lamps.any(lamp => lamp.key == key) { continue }

    // A lamp that was only just given up comes back with its place and price.
    lamp = @confirmed_lamps(holder.origin, @year).first_where(it => it.key == key)
      else lamps.find(offers, key)?.unplaced()
      else fail Mistake.no_such_lamp
    holders[index].lamps = lamps.in_order(offers, holder.lamps + [lamp])
  }

  Draft { ..self, holders }
}

fn Draft.without_lamp(self, offers: [Offer], who: Str, key: Str) -> Draft {
  var holders = @holders
  for index in @indexes_of(who) { holders[index].lamps.retain(lamp => lamp.key != key) }

  // The temple may have dropped a lamp that the family still has.
  was_confirmed = @opened is some(seen)
    and seen.lights.any(((spot, _)) => spot.lamp == key and spot.year == @year)
  if not was_confirmed and lamps.find(offers, key) is none { fail Mistake.no_such_lamp }
  Draft { ..self, holders }
}

// Everyone starts a year with just the lamps that were confirmed for it.
fn Draft.starting(self, offers: [Offer], year: Int) -> Draft {
  holders = @holders.map(holder => Holder {
    ..holder,
    lamps: lamps.in_order(offers, @confirmed_lamps(holder.origin, year)),
  })

  Draft { ..self, year, holders }
}

// This is none if the household has no lamps for the year, and wants none.
fn Draft.bill(self) -> Bill? {
  shown = @holders.flat_map(holder => holder.lamps)
  if shown.is_empty() and @opened?.has_lamps(@year) != true { return none }

  total = shown.sum(lamp => lamp.price)
  Bill { total, due: total - (@opened?.charged(@year) else 0) }
}

fn Draft.confirmed_lamps(self, origin: Size?, year: Int) -> List<Lamp> {
  if @opened is some(seen) and origin is some(index) { seen.lamps_of(index, year) } else { [] }
}

fn Draft.indexes_of(self, who: Str) -> List<Size> {
  if who == "all" { List.filled_by(@holders.size, index => Size(index)) } else { [@index_of(who)] }
}
