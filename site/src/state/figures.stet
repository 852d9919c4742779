// Everything that's worked out from the dossier, and that more than one view shows.
import ../rules/documents
import ../rules/going_straight
import ../rules/itinerary { Itinerary }
import ../rules/meter { Meter }
import ../rules/plan { Plan, Trip }
import ../rules/route { in_order }
import ./dragging
import ./session

const ink_count = 8

// These have names of their own, so that a change to a trip doesn't weigh the documents again.
live entered = session.current.crossings
live papers = session.current.documents
live answered = session.current.answers

pub live crossings = in_order(@entered)
pub live by_stamps = Itinerary(@crossings, session.today, session.current.base, [])
pub live findings = documents.weigh(@by_stamps.stays, @papers)
live answers = @answered.map(it => it.as_counted(@entered, @crossings))
live narrowed = going_straight.joined(@findings.stays, @by_stamps.stays, @answers)
pub live calendar = session.current.calendar(session.today, @findings.counted)
pub live journey = journey_with(dragging.trips)
pub live meters = meters_on(@journey)
pub live doubtful = @journey.stays.filter(it => it.lacks_stamp())

// The countries that she has been to, in the order of her first visits.
pub live visited = Set.of(@journey.stays.map(it => it.country)).keys()

// The journey as it would be if these were her only trips.
pub fn journey_with(trips: [Trip]) -> Itinerary {
  Itinerary { stays: @narrowed, plan: Plan { ..@by_stamps.plan, trips } }
}

pub fn meters_on(planned: Itinerary) -> List<Meter> {
  session.current.limits.map(limit => Meter(limit, planned, @calendar))
}

// Which of the style sheet's colors a country is drawn in.
pub fn ink(country: Str) -> Int {
  (@visited.find_where(it => it == country) else @visited.size) % ink_count
}
