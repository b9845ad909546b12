// Numbers the pictures in the order of the timeline, and divides them into parts at long pauses.
import ./clashes
import ./clues { Clue }
import ./evidence { Evidence }
import ./files { Folder }
import ./listing { Listing }
import ./refusal { Refusal }
import ./renames { overwrites_nothing, planned }

const max_prefix_size = 64
const reserved_in_names = ascii_set("./\\:*?\"<>|")

pub const prefix_rule = "a prefix is 1 to {max_prefix_size} bytes, doesn't begin with -,"
  + " and has none of . / \\ : * ? \" < > |"

pub type Prefix = Text where is_prefix(it)
pub type Pause = Int where it > 0

// A picture's place in the sequence. Parts are numbered from 1.
pub data Slot { picture: Size, time: Int, part: Int, base: Text }

pub type Plan {
  pub readonly slots: List<Slot>,
  pub readonly folder: Folder?,  // where the renamed files go, or none if each stays in its own
}
  // Different pictures never share a base name.
  claim every j in 0..@slots.size {
    every i in 0..j { @slots[i].base != @slots[j].base }
  }
  // The base names end with 1, 2, 3 and so on, in the order of the slots.
  claim every i, slot in @slots { number_in(slot.base) == i + 1 }

// A prefix has to suit every common disk, and mustn't look like an option to a command.
fn is_prefix(text: Str) -> Bool {
  1 <= text.size <= max_prefix_size
    and text.find_in(reserved_in_names) is none
    and not files.has_unsafe_character(text)
    and not text.starts_with("-")
    and text.trim() == text
}

pub fn Plan.new(known: Evidence, prefix: Prefix, pause: Pause, folder: Folder? = none) -> Plan
    fails Refusal {
  // The folder has no effect on any part, number or base name.
  claim if succeeds {
    result.folder == folder and result.slots == slots_for(known, prefix, pause)
  }

  claim if succeeds {
    is_chronological(known, result.slots.map(slot => slot.picture))
  }

  claim if succeeds {
    overwrites_nothing(known.listing.value, planned(known.listing.value, result))
  }

  // The sequence is that of a timeline which fits every clue, so SAME is followed too.
  claim if succeeds {
    every i, slot in result.slots {
      slot.time == known.time_of(slot.picture) and (i == 0 or result.slots[i - 1].time <= slot.time)
    }
  }

  plan = Plan { slots: slots_for(known, prefix, pause), folder }
  clashes.check(known.listing.value, plan)
  plan
}

// A base name is PREFIX-PART-NUMBER. The numbers run on through the parts, and have equal widths,
// so that the names sort in the order that the pictures were taken.
fn slots_for(known: Evidence, prefix: Prefix, pause: Pause) -> List<Slot> {
  order = chronological(known)
  times = order.map(picture => known.time_of(picture))
  parts = divide(times, pause)
  part_width = max("{parts[parts.size - 1]}".size, 2)
  number_width = max("{order.size}".size, 4)
  List.filled_by(order.size, i => Slot {
    picture: order[i],
    time: times[i],
    part: parts[i],
    base: numbered("{prefix}-{parts[i].zero_pad(part_width)}", i + 1, number_width),
  })
}

pub fn Plan.part_count(self) -> Int { @slots[@slots.size - 1].part }

pub spec fn is_chronological(known: Evidence, order: [Size]) -> Bool {
  has_each_once(known.listing.value, order)
    and keeps_shooting_order(known.listing.value, order)
    and every clue in known.clues { follows(clue, order) }
}

pub spec fn has_each_once(listed: Listing, order: [Size]) -> Bool {
  order.size == listed.pictures.size
    and (every picture in order { picture < listed.pictures.size })
    and (every picture in 0..listed.pictures.size { order.has(picture) })
    and every j in 0..order.size {
      every i in 0..j { order[i] != order[j] }
    }
}

spec fn keeps_shooting_order(listed: Listing, order: [Size]) -> Bool {
  every j in 0..order.size {
    every i in 0..j {
      if listed.pictures.get(order[i])?.camera == listed.pictures.get(order[j])?.camera {
        order[i] < order[j]
      }
    }
  }
}

spec fn follows(clue: Clue, order: [Size]) -> Bool {
  every i in 0..order.size {
    every j in 0..order.size {
      if clue.relation is :before and order[i] == clue.first and order[j] == clue.other { i < j }
    }
  }
}

fn numbered(start: Str, number: Size, width: Int) -> Text {
  // The number can be read back, which is why two base names are never equal.
  claim number_in(result) == number

  "{start}-{number.zero_pad(width)}"
}

spec fn number_in(base: [u8]) -> Int? {
  dash = base.find_last('-') else return none
  parsed_int(base[dash + 1..])
}

// Pictures with equal times, as in a burst, stay in shooting order.
fn chronological(known: Evidence) -> List<Size> {
  claim is_chronological(known, result)
  claim every i in 1..result.size { known.time_of(result[i - 1]) <= known.time_of(result[i]) }

  List<Size>
    .filled_by(known.listing.pictures.size, i => i)
    .sorted_by(picture => known.time_of(picture))
}

// Returns the part that each time falls in.
fn divide(times: [Int], pause: Pause) -> List<Int> {
  var parts = List<Int>(), part = 1
  for i, time in times {
    if i > 0 and time - times[i - 1] >= pause { part += 1 }
    parts.push(part)
  }

  parts
}
