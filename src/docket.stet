// Goes through the mail in order of time, as a clerk would, and sorts it into matters.
import ./mail { Letter }
import ./matching { Directory }
import ./matter { Matter }

pub type Concern = letter_fits_several | letter_may_belong | reminder_of_nothing

// A letter or a reply that a clerk should look at, and the matters that it may belong to.
pub data Doubt { concern: Concern, id: Text, person: Text, matters: List<Int> }

pub type Docket {
  pub readonly matters: List<Matter> = [],
  pub readonly doubts: List<Doubt> = [],
  directory: Directory,
}

spec fn times_filed(matters: [Matter], letter: Letter) -> Int {
  matters.sum(matter => matter.entries.count(entry => entry.letter == letter))
}

fn Docket.doubt_letter(edit self, concern: Concern, letter: Letter, take matters: List<Int>) {
  @doubts.push(Doubt { concern, id: letter.id, person: letter.writer.name, matters })
}

fn Docket.file_letter(edit self, letter: Letter) {
  claim every other: Letter {
    times_filed(@matters, other)
      == times_filed(old @matters, other) + if other == letter { 1 } else { 0 }
  }

  match @directory.matter_for_letter(@matters, letter) {
    :one(matter) => {
      @directory.add_letter(matter, letter)
      @matters[matter].add_letter(letter)
      return
    }
    :tie(matters) => @doubt_letter(:letter_fits_several, letter, matters)
    :unmatched(near) if not near.is_empty() => @doubt_letter(:letter_may_belong, letter, near)
    :unmatched(_) => if letter.is_reminder { @doubt_letter(:reminder_of_nothing, letter, []) }
  }

  @directory.add_letter(@matters.size, letter)
  @matters.push(Matter(letter))
}

pub fn Docket.new(letters: [Letter]) -> Docket {
  // Each letter is in exactly one matter, and no matter has a letter that wasn't given.
  claim every letter: Letter {
    times_filed(result.matters, letter) == letters.count(each => each == letter)
  }

  // Of letters that came together, the original goes before its reminders and forwarded copies.
  arrivals = letters.sorted_by(
    each => (each.received, each.is_reminder, each.forwarder is not none, each.id[..])
  )

  var docket = Docket { directory: Directory(letters) }
  for at, letter in arrivals {
    invariant every other: Letter {
      times_filed(docket.matters, other) == arrivals[..at].count(each => each == other)
    }

    docket.file_letter(letter)
  }

  docket
}
