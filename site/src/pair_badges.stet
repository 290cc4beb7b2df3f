// The Status column of the table of pairs: what it says of each, and which filters find it.
import ../../src/pairs { Pair }
import ./namesakes { Accounts }
import ./pace_views { StatusLabel }
import ./status { Status }

pub type Badge = own(Status) | chaperone_disabled | chaperone_not_joined

// Every pair shows its own status, beside any trouble with its chaperone.
pub fn badges_of(pair: Pair, accounts: Accounts) -> List<Badge> {
  own = Badge.own(Status.of_pair(pair))
  if pair.is_chaperone_disabled {
    return if own is :own(:on_hold) {
      [own, :chaperone_disabled]
    } else {
      [:chaperone_disabled, own]
    }
  }

  is_invited = accounts.get(pair.assignment.chaperone_id)?.status == :invited
  if is_invited { [:chaperone_not_joined, own] } else { [own] }
}

pub view Badges(badges: [Badge]) {
  <span class="badges">
    for i, badge in badges key i {
      match badge {
        :own(status) => <StatusLabel status={status}/>
        :chaperone_disabled => <span class="badge danger">"Chaperone is disabled"</span>
        :chaperone_not_joined => <span class="badge danger">"Chaperone hasn't joined"</span>
      }
    }
  </span>
}

// The table words the filter's choices from these names, and sorts in this order.
pub type Filter = on_hold | needs_a_chaperone | paused | waiting | caught_up | ended

pub fn filters_of(pair: Pair, accounts: Accounts) -> List<Filter> {
  badges_of(pair, accounts).filter_map(badge => badge.filter())
}

table Badge.filter(self) -> Filter? {
  :own(:on_hold)        => :on_hold
  :own(:ended(_))       => :ended
  :own(:paused(_))      => :paused
  :own(:one_message_left) or :own(:pauses_at(_)) or :own(:to_read(_)) => :waiting
  :own(:caught_up)      => :caught_up
  :chaperone_disabled   => :needs_a_chaperone
  :chaperone_not_joined => none
}
