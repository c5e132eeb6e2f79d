// Lemmas about what leaves a route sound.
part of routing

proof fn still_reaches(
  before: Map<Int, List<Recipient>>,
  after: Map<Int, List<Recipient>>,
  matters: [Matter],
  reply: Reply,
) {
  require keeps_all(before, after)
  claim every person in reply.to {
    if reaches(before, person, matters, reply) { reaches(after, person, matters, reply) }
  }
}

proof fn reference_keeps_sound(route: Route, matters: [Matter], reply: Reply, cited: Reply) {
  require is_sound(route, matters, reply), cited.to == reply.to and cited.cc == reply.cc
  require reply.reference is none or cited.reference is not none
  claim is_sound(route, matters, cited)
}
