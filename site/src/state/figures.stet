// Everything that's worked out from the dossier, and that more than one view shows.
import ../rules/documents
import ../rules/going_straight
import ../rules/itinerary { Itinerary }
import ../rules/meter { Meter }
import ../rules/plan { Plan, Trip }
import ../rules/route { in_order }
import ./dragging
import ./session

const ink_count = 8

// These have names of their own, so that a change to a trip doesn't weigh the documents again.
live entered_crossings = session.current.crossings
live entered_documents = session.current.documents
live entered_answers = session.current.answers

// The crossings that count, in the order that they happened.
pub live crossings = in_order(@entered_crossings)

// The stays are worked out in three stages. Her stamps make them, her documents narrow them, and
// her answers join those that she went straight between.
live by_stamps = Itinerary(@crossings, session.today, session.current.base, [])
live by_documents = documents.weigh(@by_stamps.stays, @entered_documents)
live answers = @entered_answers.map(it => it.as_counted(@entered_crossings, @crossings))

// Every count, table and drawing is from the last stage.
pub live stays = going_straight.joined(@by_documents.stays, @by_stamps.stays, @answers)

// The same stays, in the same order, at the first stage. Only Missing stamps needs those, since the
// stamps alone say which stays are a pair, and where a stamp that she finds belongs.
pub live stamped_stays = @by_stamps.stays

pub live counted_documents = @by_documents.counted
pub live set_aside = @by_documents.set_aside
pub live calendar = session.current.calendar(session.today, @counted_documents)
pub live itinerary = itinerary_with(dragging.trips)
pub live meters = meters_on(@itinerary)
pub live doubtful = @stays.filter(it => it.lacks_stamp())

// The countries that she has been to, in the order of her first visits.
pub live visited = Set.of(@stays.map(it => it.country)).keys()

// Her itinerary as it would be if these were her only trips.
pub fn itinerary_with(trips: [Trip]) -> Itinerary {
  Itinerary { stays: @stays, plan: Plan { ..@by_stamps.plan, trips } }
}

pub fn meters_on(planned: Itinerary) -> List<Meter> {
  session.current.limits.map(limit => Meter(limit, planned, @calendar))
}

// Which of the style sheet's colors a country is drawn in.
pub fn ink(country: Str) -> Int {
  (@visited.find_where(it => it == country) else @visited.size) % ink_count
}
