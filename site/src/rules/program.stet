// The order of the evening, as the host plans it.
import json { Json }
import ./night { NightTime }
import ./words { Words }

pub type ActId = distinct Int
pub type Minutes = Int where 1 <= it <= 1440, "An act lasts from 1 to 1440 minutes."

pub const most_breaks = 6
pub const shortest_part = 10

pub type BreakCount = Int where 0 <= it <= most_breaks

// Breaks cut an act into equal parts, so an act with these needs at least this long.
pub fn minutes_needed(breaks: BreakCount) -> Int {
  if breaks == 0 { 1 } else { (breaks + 1) * shortest_part }
}

// A dance counts its acts' ids from zero, and its sponsors' too. No host comes near this many, so a
// file that has given out more is damaged. One that has given out just this many takes no more.
pub const id_limit = 1 << 62

pub data Act { key id: ActId, title: Words, minutes: Minutes, breaks: BreakCount = 0 }
  where minutes >= minutes_needed(breaks)

// How long after the act's introduction this part of it ends, counting from 1. Each part ends in a
// break, but for the last, which ends with the act.
pub fn Act.part_ends(self, part: Int) -> Size {
  require 1 <= part <= @breaks + 1

  part * @minutes / (@breaks + 1)
}

// One of an act's breaks, which are numbered from 1.
pub data Break { act: ActId, number: Int }

pub type Program {
  pub association: Text = "",
  pub starts_at: NightTime = night.at(19, 0),
  pub readonly acts: List<Act> = [],
  next_id: Int = 0,
}
  // No two acts share an id, or one card would introduce both.
  // allow(slow-guard): a dance has a few dozen acts at most.
  claim every later in 0..@acts.size {
    every earlier in 0..later { @acts[earlier].id != @acts[later].id }
  }
  // An id is never used again, so a gift whose act was removed can't end up in a new one.
  claim every act in @acts { 0 <= Int(act.id) < @next_id }
  claim 0 <= @next_id <= id_limit
  claim every method { @next_id >= old @next_id }

pub Program is Json

pub fn Program.new() -> Program { Program {} }

pub spec fn Program.emptied(self) -> Program { Program { next_id: @next_id } }

pub fn Program.is_blank(self) -> Bool {
  @acts.is_empty() and @association.is_empty() and @starts_at == Program().starts_at
}

pub fn Program.act(self, id: ActId) -> Act? { @acts.first_where(act => act.id == id) }

pub fn Program.has_given_out(self, id: ActId) -> Bool { 0 <= Int(id) < @next_id }

pub fn Program.has_room(self) -> Bool { @next_id < id_limit }

pub fn Program.add(
  edit self,
  title: Words,
  minutes: Minutes,
  breaks: BreakCount = 0,
) -> ignorable ActId {
  require @has_room() and minutes >= minutes_needed(breaks)
  claim Int(result) >= old @next_id
  claim @acts == old @acts + [Act { id: result, title, minutes, breaks }]

  id = ActId(@next_id)
  @acts.push(Act { id, title, minutes, breaks })
  @next_id += 1
  id
}

pub fn Program.revise(edit self, revised: Act) {
  if edit @acts.first_where(act => act.id == revised.id) is some(act) { act = revised }
}

pub fn Program.remove(edit self, id: ActId) { @acts.retain(act => act.id != id) }

// Puts the acts in this order. Any that it leaves out go last, so that none is lost.
pub fn Program.arrange(edit self, order: [ActId]) {
  claim is_permutation(@acts, old @acts)

  @acts.sort_by(act => order.find(act.id) else order.size)
}

// An act is only refused if its breaks would leave a part of under ten minutes.
pub proof fn parts_are_long_enough(minutes: Minutes, breaks: BreakCount) {
  claim (minutes >= minutes_needed(breaks)) == (breaks == 0 or minutes / (breaks + 1) >= 10)
}

test "acts are added, revised and removed by id" {
  var program = Program {}
  dinner = program.add(Words("la cena", "dinner"), 45)
  raffle = program.add(Words("la rifa", "the raffle"), 10)
  program.revise(Act { id: dinner, title: Words("la cena", "supper"), minutes: 60 })
  program.remove(raffle)
  expect program.acts == [Act { id: dinner, title: Words("la cena", "supper"), minutes: 60 }]
  expect program.add(Words("el vals", "the waltz"), 5) != raffle
  expect program.act(raffle) is none
}
