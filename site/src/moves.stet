// The moves that have a button of their own, and what the page does along with each.
import ./judge { Tally }
import ./music { Singer }
import ./notice
import ./picking
import ./session
import ./singers { name_of }

pub fn redraw() {
  picking.put_down()
  session.play(:redraw)
}

pub fn erase(singer: Singer) {
  picking.put_down()
  session.play(:erase(singer))
}

// This changes no card, so one that's picked up stays picked.
pub fn ease() { session.play(:ease) }

pub fn record() {
  if not session.can_record { return }
  singer = session.round?.singer else return
  picking.put_down()
  session.play(:record)
  if session.current?.tallies.get(singer) is some(tally) { announce(singer, tally) }
}

fn announce(singer: Singer, tally: Tally) {
  joins = "{name_of(singer)} joins the choir with {tally.points()} points."
  if tally.is_met() {
    notice.show("Request met. {joins}", tone: :success)
  } else {
    notice.show("Request missed. {joins}")
  }
}
