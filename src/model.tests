// A slow and plain acceptor, written from README.md, that shares no code with the real one. It
// keeps a promise for each slot, and removes nothing but the parts that are dropped.
import random

// Requests name only the first few slots, so the model's last slot stands for all the later ones.
const slot_count = 6

pub type FewSlots = Int where 0 <= it < slot_count - 1
pub type FewBallots = Int where 0 <= it <= 5
pub type FewParts = Int where 0 <= it <= 2
pub type Color = red | blue  // a value, or a snapshot's name

pub type Step =
  | prepare(FewBallots, FewSlots)
  | prepare_from(FewBallots, FewSlots)
  | accept(FewBallots, FewSlots, Color)
  | learn(FewSlots, Color)
  | read(FewSlots, FewSlots)
  | holes(FewSlots)
  | trim(FewSlots)
  | status
  | put_part(FewSlots, Color, FewParts, Color)
  | install(FewSlots, Color, last_index: FewParts)
  | snapshot
  | get_part(FewSlots, Color, FewParts)
  | drop(FewSlots, Color)

pub fn random_step(edit rng: random.Rng, has_snapshots: Bool) -> Step {
  if has_snapshots and rng.below(2) == 0 { return random_snapshot_step(edit rng) }

  ballot: FewBallots = rng.below(6)
  slot: FewSlots = rng.below(slot_count - 1)
  color: Color = if rng.below(2) == 0 { :red } else { :blue }
  match rng.below(10) {
    0 => :prepare(ballot, slot)
    1 => :prepare_from(ballot, slot)
    2 | 3 => :accept(ballot, slot, color)
    4 | 5 => :learn(slot, color)
    6 => :read(slot, rng.below(slot_count - 1))
    7 => :holes(slot)
    8 => :trim(slot)
    else => :status
  }
}

// Most have the same name and a low index, so that a short run finishes some snapshots.
fn random_snapshot_step(edit rng: random.Rng) -> Step {
  slot: FewSlots = rng.below(slot_count - 1)
  name: Color = if rng.below(4) > 0 { :red } else { :blue }
  index: FewParts = if rng.below(2) == 0 { 0 } else { rng.below(3) }
  match rng.below(12) {
    0..=3 => :put_part(slot, name, index, if rng.below(3) > 0 { :red } else { :blue })
    4..=6 => :install(slot, name, index)
    7 | 8 => :get_part(slot, name, index)
    9 | 10 => :drop(slot, name)
    else => :snapshot
  }
}

pub fn Step.line(self) -> Text {
  match self {
    :prepare(ballot, slot) => "PREPARE {ballot} {slot}"
    :prepare_from(ballot, first) => "PREPARE-FROM {ballot} {first}"
    :accept(ballot, slot, color) => "ACCEPT {ballot} {slot} {color.name}"
    :learn(slot, color) => "LEARN {slot} {color.name}"
    :read(one, other) => "READ {min(one, other)} {max(one, other)}"
    :holes(first) => "HOLES {first}"
    :trim(end) => "TRIM {end}"
    :status => "STATUS"
    :put_part(slot, name, index, color) => "PUT-PART {slot} {name.name} {index} {color.name}"
    :install(slot, name, last_index) => "INSTALL {slot} {name.name} {last_index + 1}"
    :snapshot => "SNAPSHOT"
    :get_part(slot, name, index) => "GET-PART {slot} {name.name} {index}"
    :drop(slot, name) => "DROP {slot} {name.name}"
  }
}

data Cell { promised: Int = 0, vote: (Int, Color)? = none, decision: Color? = none }

data Installed { slot: Int, name: Color, values: List<Color> }

pub type Model {
  cells: List<Cell>,
  first_kept: Int,
  parts: Map<(Int, Color, Int), Color> = Map(),
  installed: Installed? = none,
}

pub Model is Equal

pub fn Model.new() -> Model {
  Model { cells: List.filled(slot_count, Cell {}), first_kept: 0 }
}

pub fn Model.reply(edit self, step: Step) -> Text {
  if lowest_slot(step) is some(slot) and slot < @first_kept {
    return "REFUSED trimmed {@first_kept}"
  }

  if step is :put_part(slot, name, _, _) | :install(slot, name, _)
      and @installed is some(installed) {
    if slot < installed.slot or (slot == installed.slot and name != installed.name) {
      return "REFUSED superseded {installed.slot}"
    }
  }

  match step {
    :prepare(ballot, slot) => @promise(ballot, slot, slot, "PROMISED {ballot} {slot}")
    :prepare_from(ballot, first) =>
      @promise(ballot, first, slot_count - 1, "PROMISED-FROM {ballot} {first}")
    :accept(ballot, slot, color) => @accept(ballot, slot, color)
    :learn(slot, color) => {
      if (@cells[slot].decision else color) != color { return "REFUSED decided" }
      @cells[slot].decision = color
      "LEARNED {slot}"
    }
    :read(one, other) => "{@report(min(one, other), max(one, other))}END"
    :holes(first) => @holes(first)
    :trim(end) => {
      if @installed is some(installed) {
        if installed.slot < end { return "REFUSED uncovered {installed.slot}" }
      } else if @first_undecided() < end {
        return "REFUSED undecided {@first_undecided()}"
      }

      @first_kept = max(@first_kept, end)
      "TRIMMED {end}"
    }
    :status => "STATUS {@first_kept} {@first_undecided()}"
    :put_part(slot, name, index, color) => {
      if (@parts.get((slot, name, index)) else color) != color { return "REFUSED conflict" }
      if @installed_values(slot, name) is some(values) and index >= values.size {
        return "REFUSED conflict"
      }

      @parts[(slot, name, index)] = color
      "STORED {slot} {name.name} {index}"
    }
    :install(slot, name, last_index) => @install(slot, name, last_index + 1)
    :snapshot => {
      installed = @installed else return "NO-SNAPSHOT"
      "SNAPSHOT {installed.slot} {installed.name.name} {installed.values.size}"
    }
    :get_part(slot, name, index) => {
      values = @installed_values(slot, name) else return "REFUSED unknown"
      color = values.get(index) else return "REFUSED unknown"
      "PART {slot} {name.name} {index} {color.name}"
    }
    :drop(slot, name) => {
      if @installed_values(slot, name) is not none { return "REFUSED conflict" }
      @parts.retain((key, _) => key.0 != slot or key.1 != name)
      "DROPPED {slot} {name.name}"
    }
  }
}

fn Model.installed_values(self, slot: Int, name: Color) -> List<Color>? {
  installed = try @installed
  if (installed.slot, installed.name) == (slot, name) { installed.values } else { none }
}

fn Model.install(edit self, slot: Int, name: Color, count: Int) -> Text {
  if @parts.any((key, _) => key.0 == slot and key.1 == name and key.2 >= count) {
    return "REFUSED conflict"
  }

  if @installed_values(slot, name) is some(values) and count > values.size {
    return "REFUSED conflict"
  }

  var values = List<Color>()
  for index in 0..count {
    color = @parts.get((slot, name, index)) else return "REFUSED missing {index}"
    values.push(color)
  }

  @installed = Installed { slot, name, values }
  "INSTALLED {slot} {name.name} {count}"
}

fn lowest_slot(step: Step) -> Int? {
  match step {
    :prepare(_, slot)
      | :prepare_from(_, slot)
      | :accept(_, slot, _)
      | :learn(slot, _)
      | :holes(slot)
      | :put_part(slot, _, _, _)
      | :install(slot, _, _) => slot
    :read(one, other) => min(one, other)
    :trim(_) | :status | :snapshot | :get_part(_, _, _) | :drop(_, _) => none
  }
}

fn Model.promise(edit self, ballot: Int, first: Int, last: Int, last_line: Str) -> Text {
  highest = @cells[first..last + 1].map(cell => cell.promised).max() else panic("no slots")
  if ballot < highest { return "REFUSED stale {highest}" }
  for slot in first..=last { @cells[slot].promised = ballot }
  "{@report(first, last)}{last_line}"
}

fn Model.accept(edit self, ballot: Int, slot: Int, color: Color) -> Text {
  edit cell = @cells[slot]
  if ballot < cell.promised { return "REFUSED stale {cell.promised}" }
  if (cell.decision else color) != color { return "REFUSED decided" }
  if cell.vote is some((earlier, other)) and earlier == ballot and other != color {
    return "REFUSED conflict"
  }

  cell.promised = ballot
  cell.vote = (ballot, color)
  "ACCEPTED {ballot} {slot}"
}

fn Model.report(self, first: Int, last: Int) -> Text {
  var lines = ""
  for slot in first..=last {
    if @cells[slot].vote is some((ballot, color)) { lines += "VOTE {slot} {ballot} {color.name}\n" }
    if @cells[slot].decision is some(color) { lines += "DECIDED {slot} {color.name}\n" }
  }

  lines
}

fn Model.first_undecided(self) -> Int {
  offset = @cells[@first_kept..].find_where(cell => cell.decision is none)
    else panic("the last slot is never decided")
  @first_kept + offset
}

fn Model.holes(self, first: Int) -> Text {
  var lines = "", run = 0
  for slot in first..slot_count {
    if @cells[slot].decision is none {
      run += 1
    } else if run > 0 {
      lines += "HOLE {slot - run} {slot - 1}\n"
      run = 0
    }
  }

  "{lines}UNDECIDED-FROM {slot_count - run}"
}
