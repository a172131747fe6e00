// The days on which the plant, an area or a trap is shut down.
pub module

import ./day_set { DaySet }
import ./days { Day, Span }
import ./survey { Name }

pub type Place = plant | area(Name) | trap(Name)

// Each place has its own days, so putting one back on leaves any other that covers it as it was.
pub type Shutdowns { pub readonly by_place: Map<Place, DaySet> = Map() }
  // A place is forgotten along with its last day.
  claim every _, off in @by_place { not off.is_empty() }

pub fn Shutdowns.new() -> Shutdowns { Shutdowns {} }

// Adds days to a place's shutdowns, and returns whether any of them was new.
pub fn Shutdowns.add(edit self, place: Place, days: Span) -> Bool {
  claim result == any day in days.start..days.end { not (old self).is_shut(place, day) }
  claim result or identical(self, old self)
  claim every other: Place {
    every day: Int {
      @is_shut(other, day) == ((old self).is_shut(other, day) or (other == place and days.has(day)))
    }
  }

  if days.size() == 0 { return false }
  edit off = @by_place.get_or_insert(place, DaySet.new())
  if off.has_all(days) { return false }
  off.add(days)
  true
}

// Takes days out of a place's shutdowns, and returns whether it had any of them.
pub fn Shutdowns.remove(edit self, place: Place, days: Span) -> Bool {
  claim result == any day in days.start..days.end { (old self).is_shut(place, day) }
  claim result or identical(self, old self)
  claim every other: Place {
    every day: Int {
      @is_shut(other, day)
        == ((old self).is_shut(other, day) and not (other == place and days.has(day)))
    }
  }

  edit off = @by_place.get(place) else return false
  if not off.has_any(days) { return false }
  off.remove(days)
  if off.is_empty() { _ = @by_place.swap_remove(place) }
  true
}

// Those of `days` on which a trap in this area has steam.
pub fn Shutdowns.days_on(self, trap: Name, area: Name, days: Span) -> DaySet {
  claim every day: Int {
    result.includes(day) == (days.has(day) and not @is_off(trap, area, day))
  }

  var on = DaySet.of(days)
  if @by_place.get(:plant) is some(off) { on.subtract(off) }
  if @by_place.get(:area(area)) is some(off) { on.subtract(off) }
  if @by_place.get(:trap(trap)) is some(off) { on.subtract(off) }
  on
}

pub fn Shutdowns.is_on(self, trap: Name, area: Name, day: Day) -> Bool {
  claim result == not @is_off(trap, area, day)

  days = Span.through(day, day)
  @days_on(trap, area, days).has_all(days)
}

// Whether the steam is off on a day, for a trap that's in this area then.
pub spec fn Shutdowns.is_off(self, trap: Name, area: Name, day: Int) -> Bool {
  @is_shut(:plant, day) or @is_shut(:area(area), day) or @is_shut(:trap(trap), day)
}

// Whether this very place is shut down on a day.
pub spec fn Shutdowns.is_shut(self, place: Place, day: Int) -> Bool {
  @by_place.get(place) is some(off) and off.includes(day)
}
