// Weighs the evidence for each matter that a letter or a reply may belong to, and chooses one. A
// wrong match hides someone who is waiting, so a doubtful one is reported and not made. Matters are
// known by their positions in the docket.
import ./person { Likeness }
import ./topic { Overlap }

pub type Choice = one(Int) | missed(Miss)
pub type Miss = tie(List<Int>) | several_people(List<Int>) | near(List<Int>) | nothing

// What a reference says about a matter, from the worst sign to the best.
pub type Citation = another_matter | nothing | shared_number | letter_id

pub fn Citation.is_match(self) -> Bool { self is :shared_number | :letter_id }

// Only an id that both logs use can be one matter's letter and another's reply. It may mean either.
fn Citation.rank(self) -> Int {
  Int(if self == :letter_id { Citation.shared_number } else { self })
}

pub data Evidence { citation: Citation, overlap: Overlap, likeness: Likeness }
pub type Verdict = no | near | sure

pub table verdict(citation: Citation, overlap: Overlap, likeness: Likeness) -> Verdict {
  _              | _               | :different          => :no
  :letter_id     | _               | _                   => :sure
  :shared_number | _               | :namesake           => :near
  :shared_number | _               | _                   => :sure
  :nothing       | :close or :same | :likely or :certain => :sure
  _              | :apart          | _                   => :no
  _              | _               | _                   => :near
}

pub fn Evidence.verdict(self) -> Verdict { verdict(@citation, @overlap, @likeness) }

// How well a matter fits, by each of three signs. They're compared in this order, and higher is
// better.
pub data Rank { reference: Int, subject: Int, person: Int }
pub Rank is Ordered

pub fn Evidence.rank(self) -> Rank {
  Rank { reference: @citation.rank(), subject: Int(@overlap), person: Int(@likeness) }
}

// A closer subject mustn't choose between a legislator's constituents, so it counts for nothing.
pub fn Rank.through_legislator(citation: Citation, names_writer: Bool) -> Rank {
  Rank { reference: citation.rank(), subject: 0, person: Int(names_writer) }
}

// Who is still waiting in a matter, from the weakest reason to choose it to the strongest.
pub type Waiting = nobody | only_others | this_person

// Of two sure candidates, the one with the higher rank wins, and `waiting` breaks a tie.
pub data Candidate { matter: Int, verdict: Verdict, rank: Rank, waiting: Waiting }

pub fn sure_matters(candidates: [Candidate]) -> List<Int> {
  candidates.filter(each => each.verdict == :sure).map(each => each.matter)
}

// Returns the sure candidates that share the highest rank and, if it's to count, `waiting`.
pub fn best_of(candidates: [Candidate], by_waiting: Bool) -> List<Int> {
  claim every matter in result {
    any each in candidates { each.matter == matter and each.verdict == :sure }
  }

  best =
    candidates.max_by(each => (each.verdict == :sure, each.rank, Int(each.waiting))) else return []
  candidates.filter_map(each => {
    is_level = each.rank == best.rank and (each.waiting == best.waiting or not by_waiting)
    if each.verdict == :sure and is_level { each.matter } else { none }
  })
}

pub fn near_miss(take near: List<Int>) -> Miss {
  if near.is_empty() { :nothing } else { :near(near) }
}

// Makes it a near miss that also lists these matters, oldest first.
pub fn Miss.along_with(self, more: [Int]) -> Miss {
  if more.is_empty() { return self }
  var all = Set.of(more)
  if self is :tie(listed) | :several_people(listed) | :near(listed) { all.extend(listed) }
  :near(all.keys().sorted())
}

pub fn choose(candidates: [Candidate], by_waiting: Bool = true) -> Choice {
  claim if result is :one(matter) {
    any each in candidates { each.matter == matter and each.verdict == :sure }
  }

  best = best_of(candidates, by_waiting)
  if best is [only] { return :one(only) }
  if not best.is_empty() { return :missed(:tie(best)) }
  :missed(near_miss(candidates.filter(each => each.verdict == :near).map(each => each.matter)))
}
