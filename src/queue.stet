// The order in which a chaperone and a coordinator see conversations.
import ./pace { Backlog }
import ./state { State }

// `unreviewed_since` is when the oldest unreviewed message was sent, whoever wrote it.
data Place { id: Text, is_on_hold: Bool, backlog: Backlog, unreviewed_since: Moment? }

// Those on hold come above all others.
pub fn closest_first(db: State, ids: [Text], now: Moment) -> List<Text> {
  claim is_permutation(result, ids)
  claim is_closest_first(db, result, now)

  places = ids.map(id => place_of(db, id))
  prove places.map(place => place.id) == ids
  ordered = in_order(places, now)
  prove every place in ordered {
    place.backlog == db.backlog(place.id)
      and place.is_on_hold == db.is_conversation_on_hold(place.id)
  }

  ordered.map(place => place.id)
}

pub spec fn is_closest_first(db: State, ids: [Text], now: Moment) -> Bool {
  every later in 0..ids.size {
    every earlier in 0..later {
      if db.is_conversation_on_hold(ids[earlier]) == db.is_conversation_on_hold(ids[later]) {
        db.backlog(ids[earlier]).headroom(now) <= db.backlog(ids[later]).headroom(now)
      } else {
        db.is_conversation_on_hold(ids[earlier])
      }
    }
  }
}

fn place_of(db: State, id: Text) -> Place {
  claim result.id == id and result.backlog == db.backlog(id)
  claim result.is_on_hold == db.is_conversation_on_hold(id)

  oldest = db.first_unreviewed(id).map(number => db.message(id, number).sent_at)
  is_on_hold = db.is_conversation_on_hold(id)
  Place { id, is_on_hold, backlog: db.backlog(id), unreviewed_since: oldest }
}

// Of two that are as close to stopping, the one that has been unread for longer comes first.
fn in_order(places: [Place], now: Moment) -> List<Place> {
  claim is_permutation(result, places)
  claim every later in 0..result.size {
    every earlier in 0..later {
      if result[earlier].is_on_hold == result[later].is_on_hold {
        result[earlier].backlog.headroom(now) <= result[later].backlog.headroom(now)
      } else {
        result[earlier].is_on_hold
      }
    }
  }

  // A conversation that has stopped, either way, is never below one that's still going.
  claim every later in 0..result.size {
    every earlier in 0..later {
      (result[later].backlog.pause(now) is none and not result[later].is_on_hold)
        or result[earlier].backlog.pause(now) is not none
        or result[earlier].is_on_hold
    }
  }

  places.sorted_by(
    place => (
      not place.is_on_hold,
      place.backlog.headroom(now),
      place.unreviewed_since is none,
      place.unreviewed_since else now,
    )
  )
}
