// What the views read: the open desk, what follows from it, and what this tab has picked.
import ./call
import ./moves { Echo }
import ./needs { overall_need }
import ./projection { project }
import ./race { Candidate }
import ./standing { contest }
import ./store

pub live race = store.whole_desk.race
pub live scenario = store.whole_desk.scenario
pub live saved = store.whole_desk.saved
pub live drops = store.whole_desk.drops
pub live call_status = call.status(@race)
pub live outlook = project(@race, @scenario)
pub live chase = contest(@race, @followed)
pub live need = overall_need(@outlook, @chase)
pub live even_swing = @need?.swing
pub live leader_name = @race.candidates[@chase.leader]
pub live chaser_name = @race.candidates[@chase.chaser]

// The picks belong to this tab. They aren't saved, and aren't steps to undo.
var picked_id: Size? = none
var followed: Candidate? = none
pub var echo = Echo.alone

// Until a pile is picked, the sliders are for the one that may have the most left in it.
pub live picked_position: Size = {
  id = @picked_id else @race.piles.max_by(pile => pile.remaining.high)?.id
  @race.piles.find_where(pile => id == pile.id) else 0
}

pub fn pick_pile(id: Size) { @picked_id = id }

pub fn follow(candidate: Candidate) { @followed = candidate }

pub fn choose_echo(chosen: Echo) { @echo = chosen }

// An id or a position means something else in another race.
pub fn forget_picks() { (@picked_id, @followed) = (none, none) }
