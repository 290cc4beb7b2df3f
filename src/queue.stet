// The order in which a chaperone and a coordinator see conversations.
import ./pace { Backlog }
import ./state { State }

// `unreviewed_since` is when the oldest unreviewed message was sent, whoever wrote it.
data Place { id: Text, backlog: Backlog, unreviewed_since: Moment? }

pub fn closest_first(db: State, ids: [Text], now: Moment) -> List<Text> {
  claim is_permutation(result, ids)
  claim is_closest_first(db, result, now)

  places = ids.map(id => place_of(db, id))
  prove places.map(place => place.id) == ids
  ordered = in_order(places, now)
  prove every place in ordered { place.backlog == db.backlog(place.id) }
  ordered.map(place => place.id)
}

pub spec fn is_closest_first(db: State, ids: [Text], now: Moment) -> Bool {
  every later in 0..ids.size {
    every earlier in 0..later {
      db.backlog(ids[earlier]).headroom(now) <= db.backlog(ids[later]).headroom(now)
    }
  }
}

fn place_of(db: State, id: Text) -> Place {
  claim result.id == id and result.backlog == db.backlog(id)

  oldest = db.first_unreviewed(id).map(number => db.message(id, number).sent_at)
  Place { id, backlog: db.backlog(id), unreviewed_since: oldest }
}

// Of two that are as close to stopping, the one that has been unread for longer comes first.
fn in_order(places: [Place], now: Moment) -> List<Place> {
  claim is_permutation(result, places)
  claim every later in 0..result.size {
    every earlier in 0..later {
      result[earlier].backlog.headroom(now) <= result[later].backlog.headroom(now)
    }
  }

  // A conversation that has stopped is never below one that's still going.
  claim every later in 0..result.size {
    every earlier in 0..later {
      result[later].backlog.pause(now) is none or result[earlier].backlog.pause(now) is not none
    }
  }

  places.sorted_by(
    place => (
      place.backlog.headroom(now),
      place.unreviewed_since is none,
      place.unreviewed_since else now,
    )
  )
}
