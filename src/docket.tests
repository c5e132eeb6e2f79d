// How mail is sorted into matters, with the tests of each rule together.
import ./samples { docket_of, mail_in }

const ann_forwarded = "L1,04,Ann Lee <4 Elm St>,Pension delay,Sen. Ortiz"
const bo_forwarded = "L2,05,Bo Ray <9 Oak Rd>,Late pension payments,Sen. Ortiz"
const bo_direct = "L2,05,Bo Ray <9 Oak Rd>,Pension delay"
const own_letter = "L0,04,Sen. Ortiz,Pension delay"

// Describes each matter and then each doubt, as in "L1+R1 settled, L2; L2 letter_may_belong L1".
fn sorted_out(letters: [Str], replies: [Str] = []) -> Text {
  docket = docket_of(letters, replies)
  matters =
    docket.matters.map(each => mail_in(each) + if each.is_settled() { " settled" } else { "" })
  var text = matters.join(", ")
  for doubt in docket.doubts {
    text.add("; {doubt.id} {doubt.concern.name}")
    for matter in doubt.matters { text.add(" {docket.matters[matter].first_letter().id}") }
  }

  text
}

// --- Which matter a letter joins

test "a second letter, a reminder and a forwarded copy join the first letter" {
  expect sorted_out([
    "L4,12,Ann Lee,Constituent Ann Lee: pension delay,Sen. Ortiz",
    "L3,11,Ann Lee,Second request",
    "L2,06,Mrs Ann Lee,Delays in my state pension",
    "L1,04,Ann Lee <4 Elm St>,Pension delay",
  ]) == "L1+L2+L3+L4"
}

test "other people and other subjects have their own matters" {
  expect sorted_out(["L1,04,Ann Lee,Tax", "L2,04,Al Lee,Tax", "L3,04,Ann Lee,Pension"])
    == "L1, L2, L3"
}

test "a near match is kept apart and reported" {
  second =
    each("A. Lee,Parking permit", "Ann Lee <9 Oak Rd>,Parking permit", "Ann Lee,Building permit")
  expect sorted_out(["L1,04,Ann Lee <4 Elm St>,Parking permit", "L2,05,{second}"])
    == "L1, L2; L2 letter_may_belong L1"
}

test "after an answer, a reminder reopens the matter and a new letter starts another" {
  replies = ["R1,06,answer,Al,Tax"]
  expect sorted_out(["L1,04,Al,Tax", "L2,08,Al,Reminder: tax"], replies) == "L1+L2+R1"
  expect sorted_out(["L1,04,Al,Tax", "L2,08,Al,Tax"], replies) == "L1+R1 settled, L2"
  expect sorted_out(["L1,04,Al,Tax", "L2,08,Al,Tax"], [replies[0], "R2,11,answer,Al,Tax"])
    == "L1+R1 settled, L2+R2 settled"
}

test "a letter joins one that it cites and that came with it" {
  expect sorted_out(["L9,04,Al,Tax", "L10,04,Al,More papers,,,L9"], ["R1,06,answer,Al,Tax,,,L9"])
    == "L9+L10+R1 settled"
}

// --- Reminders

test "a reminder that fits no matter, or two, has its own" {
  expect sorted_out(["L1,04,Al,Reminder: tax"]) == "L1; L1 reminder_of_nothing"
  expect sorted_out(["L1,04,Al,Tax", "L2,04,Al,Pension", "L3,11,Al,Reminder"])
    == "L1, L2, L3; L3 letter_fits_several L1 L2"
}

test "a third reminder doesn't start a new deadline" {
  expect sorted_out(["L1,04,Al,Tax", "L2,11,Al,{each("Third reminder", "3rd request")}"]) == "L1+L2"
}

test "a matter with no subject doesn't swallow reminders about different things" {
  expect sorted_out(
    ["L1,04,Al,", "L2,05,Al,Reminder: tax", "L3,06,Al,Reminder: rent"],
    ["R1,07,answer,Al,Tax,,,L2"],
  ) == "L1, L2+R1 settled, L3; L2 letter_may_belong L1; L3 letter_may_belong L1"
}

test "a case number joins a reminder only if it has the matter's subject, or none" {
  first = "L1,04,Al,Parking permit,,,C1"
  expect sorted_out([first, "L2,06,Al,{each("Reminder", "Reminder: permit")},,,C1"]) == "L1+L2"
  other = "L2,06,Al,Reminder: {each("heating", "building permit")},,,C1"
  expect sorted_out([first, other]) == "L1, L2; L2 letter_may_belong L1"
  expect sorted_out(["L1,04,Al,,,,C1", other]) == "L1, L2; L2 letter_may_belong L1"
}

test "an id joins a reminder on any subject, but a later reply's id is only a number" {
  (first, reminder) = ("L1,04,Al,Tax,,,7", "L2,06,Al,Reminder: rent,,")
  expect sorted_out([first, "{reminder},{each("L1", "A1")}"], ["A1,05,ack,Al,Tax"]) == "L1+L2+A1"
  expect sorted_out([first, "{reminder},7"], ["7,08,answer,Al,Tax"])
    == "L1+7 settled, L2; L2 letter_may_belong L1"
}

// --- A letter that cites another, and its own subject

// Returns the unanswered questions in the first matter.
fn open_questions(letters: [Str], replies: [Str] = []) -> Text {
  questions = docket_of(letters, replies).matters[0].questions
  questions.filter(each => each.answer is none).map(each => each.wording.text).join("; ")
}

test "a letter that cites an open one adds its subject only if it's new, and all that it asks" {
  letters = ["L1,04,Ann Lee,Tax refund", "L2,05,Ann Lee,Rent,,,L1"]
  nothing_new =
    each("Your letter,", "Reminder: heating,", "Rent arrears,", "Tax,", "Ann Lee,Sen. Ortiz")
  expect open_questions(letters + ["L3,06,Ann Lee,{nothing_new},,L1"]) == "Tax refund; Rent"
  expect open_questions(letters + ["L3,06,Ann Lee,Tax appeal,,,L2"])
    == "Tax refund; Rent; Tax appeal"
  expect open_questions(letters + ["L3,06,Ann Lee,Heating,,Why?,L1"]) == "Tax refund; Rent; Why?"
}

test "a forwarded letter that cites an answered one needs an answer on its own subject" {
  letters = ["L1,04,Al,Tax", "L2,07,Al,Rent,Sen. Ortiz,,L1"]
  expect open_questions(letters, ["R1,05,answer,Al,Tax"]) == "Rent"
}

// README.md gives this limit, and the way around it.
test "a full answer or a form covers a subject that a citing letter added" {
  letters = ["L1,04,Al,Tax", "L2,05,Al,Rent,,,L1"]
  expect open_questions(letters, ["R1,06,{each("answer", "form")},Al,Tax"]) == ""
  expect open_questions(letters, ["R1,06,answer,Al,Tax,,Tax"]) == "Rent"
  expect open_questions([letters[0], "L2,05,Al,Rent,,Rent,L1"], ["F1,06,form,Al,Tax"]) == "Rent"
}

// --- Which matter a reply goes to

test "a reply is paired by recipient, subject and date" {
  letters = ["L1,05,Ann Lee,Tax", "L2,05,Ann Lee,Pension", "L3,05,Bo Ray,Tax"]
  expect sorted_out(letters, ["R1,05,answer,Mrs Ann Lee,Re: your taxes"]) == "L1+R1 settled, L2, L3"
  expect sorted_out(letters, ["R1,06,ack,Ann Lee,Tax"]) == "L1+R1, L2, L3"
  expect sorted_out(letters, ["R1,04,answer,Ann Lee,Tax"]) == "L1, L2, L3; R1 reply_to_nothing"
}

test "a form answers those who were sent it, and had written by then" {
  expect sorted_out(
    ["L1,04,Al,Wolves", "L2,04,Bo,Wolves", "L3,04,Cy,Wolves", "L4,07,Di,Wolves"],
    ["F1,06,form,Al; Di,Wolves", "F1,06,form,Bo,Wolves"],
  ) == "L1+F1 settled, L2+F1 settled, L3, L4; F1 reply_to_nothing"
}

test "a resent answer goes to the matter in which the legislator is still waiting" {
  expect sorted_out(
    ["L1,04,Bo,Tax", "L2,05,Bo,Tax", "L3,05,Bo,Tax,Sen. Ortiz"],
    ["F1,04,form,Bo,Tax", "R1,05,answer,Bo,Tax", "R2,05,answer,Bo,Tax,Sen. Ortiz"],
  ) == "L1+F1 settled, L2+L3+R1+R2 settled"
}

test "an answer on Part B doesn't close a letter on Part A" {
  expect sorted_out(["L1,04,Al,Medicare Part A"], ["R1,06,answer,Al,Medicare Part B"])
    == "L1; R1 reply_may_belong L1"
}

// README.md gives this limit, and the way around it.
test "a short subject covers a longer one, unless the questions are listed in both logs" {
  letter = "L1,04,Al,Pension delay and rude staff"
  reply = "R1,08,answer,Al,Pension delay"
  listed = "{letter},,Pension delay; Rude staff"
  expect sorted_out([each(letter, listed)], [reply]) == "L1+R1 settled"
  expect sorted_out([listed], ["{reply},,Pension delay"]) == "L1+R1"
}

// --- Ids and case numbers

test "a letter's id outweighs a new subject and address, but not a different name" {
  first = "L1,04,Ann Lee <4 Elm St>,Tax"
  expect sorted_out([first, "L2,05,A. Lee <9 Oak Rd>,I moved,,,l1"]) == "L1+L2"
  expect sorted_out([first, "L2,05,Bo Lee,Tax,,,L1"]) == "L1, L2"
  expect sorted_out([first, "L2,05,Ann Lee,Tax,,,L2"]) == "L1+L2"
}

test "a case number keeps cases apart, and doesn't merge subjects or namesakes" {
  first = "L1,04,Ann Lee <4 Elm St>,Claim,,,C1"
  expect sorted_out([first, "L2,05,Ms Lee,Claim,,,C1"]) == "L1+L2"
  expect sorted_out([first, "L2,05,Ann Lee,Rude staff,,,C1"]) == "L1, L2"
  expect sorted_out([
    first,
    each("L2,05,Ann Lee,Claim,,,C2", "L2,05,Ann Lee <9 Oak Rd>,Claim,,,C1"),
  ]) == "L1, L2; L2 letter_may_belong L1"
}

test "a number that an acknowledgment gave out pairs a later answer" {
  expect sorted_out(["L1,04,Al,Tax"], ["R1,05,ack,Al,Tax,,,C7", "R2,08,answer,Al,Decision,,,C7"])
    == "L1+R1+R2 settled"
}

test "a reply that cites a later letter answers neither it nor another" {
  expect sorted_out(["L1,04,Al,Tax", "L2,08,Al,Tax"], ["R1,06,answer,Al,Tax,,,L2"])
    == "L1+L2; R1 reply_may_belong L1"
}

test "a letter's id rules out another's matter, even if their letter quotes it" {
  expect sorted_out(
    ["L1,04,Ann Lee,Tax", "L2,05,Bo Ray,Rent,Sen. Ortiz,,L1"],
    ["R1,07,answer,Ann Lee; Sen. Ortiz,Tax,,,L1"],
  ) == "L1+R1 settled, L2; R1 reply_to_nothing"
}

test "an answer that cites a letter doesn't go where a reply has the same number" {
  expect sorted_out(
    ["1,04,Ann Lee,Tax,Sen. Ortiz", "2,04,Bo Ray,Rent"],
    ["2,05,ack,Ann Lee,Tax", "3,07,answer,Sen. Ortiz,Bo Ray: rent,,,2"],
  ) == "2, 1+2; 3 reply_to_nothing"
}

test "a number that's both a letter's and a reply's doesn't decide for the letter" {
  letters = ["1,04,Ann Lee,Tax,Sen. Ortiz", "2,04,Bo Ray,Rent,Sen. Ortiz"]
  (to_bo, to_ann) = ("1,05,answer,Bo Ray,Rent", "2,06,answer,Ann Lee,Tax")
  expect sorted_out(letters, [to_bo, to_ann, "3,07,copy,Sen. Ortiz,Ann Lee: tax,,,2"])
    == "1+2+3 settled, 2+1"
  expect sorted_out(letters, [to_bo, to_ann, "3,07,copy,Sen. Ortiz,,,,2"])
    == "1+2, 2+1; 3 reply_fits_several 1 2"
  expect sorted_out(
    ["1,04,Al,Tax", "2,04,Al,Rent", "3,08,Al,Reminder: tax,,,2"],
    ["2,05,answer,Al,Tax"],
  ) == "1+3+2, 2"
}

test "a mark for \"no reference\" isn't a case number" {
  mark = each("—", "NA", "?")
  expect sorted_out(["L1,04,Al,Tax,,,{mark}"], ["R1,06,answer,Al,Rent,,,{mark}"])
    == "L1; R1 reply_to_nothing"
}

// --- Telling people apart

test "a reply that fits two namesakes answers neither" {
  letters = ["L1,04,Al Lee <4 Elm St>,Tax refund", "L2,04,Al Lee <9 Oak Rd>,Pension"]
  expect sorted_out(letters, ["R1,06,answer,Al Lee,Tax refund and pension"])
    == "L1, L2; R1 reply_fits_several L1 L2"
  expect sorted_out(letters, ["R1,06,answer,A. Lee <9 Oak Road>,Tax refund and pension"])
    == "L1, L2+R1 settled"
}

test "an entry that fits two people at one address doesn't make them one" {
  (first, link, other) = each(
    ("Ann Lee", "A. Lee", "Al Lee"),
    ("Mrs Lee", "Jo Lee", "Mr Lee"),
    ("Al Lee Jr", "Al Lee", "Al Lee Sr"),
  )
  letters = ["L1,04,{first} <4 Elm St>,Tax", "L2,05,{link} <4 Elm St>,Reminder"]
  answer = "R1,07,answer,{other} <4 Elm St>,Tax"
  expect sorted_out([letters[0], letters[1], "L3,06,{other} <4 Elm St>,Tax"], [answer])
    == "L1+L2, L3+R1 settled"
  expect sorted_out([letters[0], letters[1]], ["{answer}{each("", ",,,L1")}"])
    == "L1+L2; R1 reply_to_nothing"
}

test "nor does it put one's matter in the scope of a reply about the other" {
  letters = [
    "L1,04,Ann Lee <4 Elm St>,Tax,Sen. Ortiz",
    "L2,05,A. Lee <4 Elm St>,Reminder",
    "L3,06,Al Lee <4 Elm St>,Rent",
  ]
  expect sorted_out(letters, ["R1,07,answer,Sen. Ortiz,Al Lee: tax"])
    == "L1+L2, L3; R1 reply_to_nothing"
}

test "a hyphenated surname isn't taken for its second half" {
  expect sorted_out(["L1,04,Ann Smith-Lee,Tax", "L2,05,Ann Lee,Tax"], ["R1,06,answer,Ann Lee,Tax"])
    == "L1, L2+R1 settled"
  expect sorted_out(
    ["L1,04,Ann Smith-Lee,Tax,Sen. Ortiz", "L2,05,Ann Lee,Rent"],
    ["R1,06,answer,Sen. Ortiz,Ann Lee: tax"],
  ) == "L1, L2; R1 reply_to_nothing"
}

test "nor is its first half taken for a first name" {
  expect sorted_out(
    ["L1,04,Ann Smith-Lee <4 Elm St>,Tax,Rep. Jo Kim-Fox"],
    ["R1,06,answer,Mrs Smith-Lee <4 Elm St>,Tax,Rep. Kim-Fox"],
  ) == "L1+R1 settled"
}

test "an address that stops short doesn't link namesakes who live apart" {
  (first, other) = each(("Dover", "Boston"), ("Apt 1", "Apt 2"))
  expect sorted_out(
    [
      "L1,04,Ann Lee <4 Elm St {first}>,Tax",
      "L2,05,Ann Lee <4 Elm St>,Reminder",
      "L3,06,Ann Lee <4 Elm St {other}>,Tax",
    ],
    ["R1,07,answer,Ann Lee <4 Elm St {first}>,Tax"],
  ) == "L1+L2+R1 settled, L3; L3 letter_may_belong L1"
}

test "a mark for \"no address\" isn't an address" {
  expect sorted_out(["L1,04,Ann Lee <unknown>,Tax"], ["R1,06,answer,Mr Lee <unknown>,Tax"])
    == "L1; R1 reply_may_belong L1"
}

// --- A writer's name in a subject

test "a word of someone's own subject counts, though it's also their name" {
  expect sorted_out(["L1,04,Mr Park,Park closure"], ["R1,06,answer,Mr Park,Road closure"])
    == "L1; R1 reply_may_belong L1"
}

test "a forwarded letter keeps a word of its subject that's also its writer's name" {
  letter = each(
    "Mr Park,Park closure",
    "Ann Park,Ann Park: park closure",
    "Mr Lane Fox,Mr Fox: lane closure",
  )
  expect sorted_out(["L1,04,{letter},Sen. Ortiz"], ["R1,06,answer,Sen. Ortiz,Road closure"])
    == "L1; R1 reply_to_nothing"
}

test "but the name itself isn't part of a forwarded letter's subject" {
  name = each("Ann Park", "Ann Park's", "Park Ann", "Mrs Park", "A. J. Park", "Ann Jo Park")
  expect sorted_out(
    ["L1,04,Ann Jo Park,{name} pension,Sen. Ortiz"],
    ["R1,06,answer,Ann Park,Decision on your pension"],
  ) == "L1+R1"
}

test "only a direct letter with the name in its subject keeps the name in a reply's" {
  reply = ["R1,08,answer,Ann Park,Ann Park: road closure"]
  first = "L1,04,Ann Park,Park closure"
  expect sorted_out([first], reply) == "L1; R1 reply_may_belong L1"
  expect sorted_out([first, "L2,05,Ann Park,Ann Park: park closure,Sen. Ortiz"], reply)
    == "L1+L2; R1 reply_may_belong L1"
  expect sorted_out(["L1,04,Ann Park,Ann Park's closure"], reply) == "L1+R1 settled"
}

test "any spelling of the writer's name counts, in the reply's subject and in their own" {
  (first, reminder) = ("L1,04,A. Park <4 Elm St>", "L2,05,Ann Park <4 Elm St>,Reminder")
  expect sorted_out(
    ["{first},Park closure", reminder],
    ["R1,08,answer,Ann Park,Ann Park: road closure"],
  ) == "L1+L2; R1 reply_may_belong L1"
  expect sorted_out(
    ["{first},Ann Park's pension", reminder],
    ["R1,08,answer,Ann Park,Ann Park: pension delay"],
  ) == "L1+L2+R1 settled"
}

test "a name is left out only for its own writer's matter" {
  expect sorted_out(
    ["L1,04,Ann Park,Park closure", "L2,04,Bo Ray,Ann Park's closure"],
    ["F1,08,form,Ann Park; Bo Ray,Ann Park: road closure"],
  ) == "L1, L2+F1 settled; F1 reply_may_belong L1"
}

// --- Reaching a legislator

test "a legislator gets the answer by a cc, a copy or a letter of their own" {
  letters = ["L1,04,Ann Lee,Tax,Sen. Maria Ortiz"]
  answer = "R1,06,answer,Ann Lee,Tax"
  expect sorted_out(letters, [answer]) == "L1+R1"
  expect sorted_out(letters, ["{answer},Senator Ortiz; Legal Office"]) == "L1+R1 settled"
  expect sorted_out(letters, ["{answer},Mrs Ortiz"]) == "L1+R1"
  expect sorted_out(letters, [answer, "R2,07,ack,Sen. Ortiz,Tax"]) == "L1+R1+R2"
  expect sorted_out(letters, [answer, "R2,06,{each("copy", "answer")},Sen. Ortiz,Tax"])
    == "L1+R1+R2 settled"
}

test "a cc on a stranger's answer doesn't answer a constituent" {
  expect sorted_out(["L1,04,Ann Lee,Tax,Sen. Ortiz"], ["R1,06,answer,Bo Ray,Tax,Sen. Ortiz"])
    == "L1; R1 reply_to_nothing"
}

test "one copy of a form serves a legislator for every constituent" {
  letters = [
    "L1,04,Al,Wolves,Sen. Ortiz",
    "L2,04,Bo,Wolves in Idaho,Sen. Ortiz",
    "L3,05,Sen. Ortiz,Wolves",
  ]
  form = "F1,06,form,Al; Bo,Wolves"
  expect sorted_out(letters, [form, "F1,07,form,Sen. Ortiz,Wolves"])
    == "L1+F1+F1 settled, L2+F1+F1 settled, L3+F1 settled"
  expect sorted_out(letters[..2], [form, "R2,07,copy,Sen. Ortiz,,,,F1"])
    == "L1+F1+R2 settled, L2+F1+R2 settled"
}

test "a mail merge may send a legislator one row for each constituent" {
  letters = ["L1,04,Al,Wolves,Sen. Ortiz", "L2,04,Bo,Wolves,Sen. Ortiz"]
  form = "F1,06,form,Sen. Ortiz,Wolves"
  expect sorted_out(letters, ["{form},Al"]) == "L1+F1 settled, L2"
  expect sorted_out(letters, [form, form]) == "L1+F1, L2+F1+F1; F1 reply_settles_nothing L2"
}

test "a reply to one legislator doesn't serve another with the same surname" {
  letters = ["L1,04,Al,Tax,Sen. Maria Ortiz"]
  other = each("Sen. Juan Ortiz", "Rep. Ortiz")
  expect sorted_out(letters, ["R1,06,answer,{other},Tax"]) == "L1; R1 reply_to_nothing"
  expect sorted_out(letters, ["R1,06,answer,Al;{other},Tax"]) == "L1+R1; R1 reply_to_nothing"
}

test "one copy doesn't serve two legislators who share a title and a surname" {
  maria = "L1,04,Al,Tax,Sen. Maria Ortiz"
  one_matter = [maria, "L2,05,Al,Tax,Sen. Juan Ortiz"]
  expect sorted_out(one_matter, ["R1,06,answer,Al,Tax,Sen. Ortiz"])
    == "L1+L2+R1; R1 reply_fits_several_people L1"
  expect sorted_out(one_matter, ["R1,06,answer,Al,Tax,Sen. M. Ortiz; Sen. Juan Ortiz"])
    == "L1+L2+R1 settled"

  two_matters = [maria, "L2,05,Bo,Tax,Sen. Juan Ortiz"]
  expect sorted_out(two_matters, ["F1,06,form,Sen. Ortiz,Tax"])
    == "L1, L2; F1 reply_fits_several_people L1 L2"
  expect sorted_out(two_matters, ["R1,06,answer,Al,Tax,Sen. Ortiz"]) == "L1+R1 settled, L2"
}

// --- Whom a reply is about (rule 7 in NOTES.md)

test "a reply about one constituent doesn't reach another through their legislator" {
  letters = [ann_forwarded, bo_forwarded]
  kind = each("answer", "form", "ack")
  expect sorted_out(letters, ["R1,08,{kind},Sen. Ortiz,Bo Ray: pension delay"])
    == "L1, L2; R1 reply_may_belong L2"
  expect sorted_out(letters, ["R1,08,answer,Sen. Ortiz,Pension delay,Bo Ray"])
    == "L1, L2; R1 reply_may_belong L2; R1 reply_may_belong L2"
}

test "nor does a reply about someone who wrote directly" {
  letters = [ann_forwarded, bo_direct]
  expect sorted_out(letters, ["R1,08,answer,Sen. Ortiz,Bo Ray: pension delay"])
    == "L1, L2; R1 reply_to_nothing"
  expect sorted_out(letters, ["R1,08,answer,Bo Ray; Sen. Ortiz,Pension delay"])
    == "L1, L2+R1 settled; R1 reply_to_nothing"
}

test "a copy about one constituent doesn't end the legislator's wait for another's" {
  expect sorted_out(
    [ann_forwarded, bo_forwarded],
    [
      "R1,06,answer,Ann Lee,Pension delay",
      "R2,07,answer,Bo Ray,Late pension payments",
      "R3,08,copy,Sen. Ortiz,Bo Ray: pension delay",
    ],
  ) == "L1+R1, L2+R2; R3 reply_may_belong L2"
}

test "a reference pairs a reply to a legislator, whoever it's about" {
  letters = [ann_forwarded, bo_forwarded]
  reply = "R1,08,answer,Sen. Ortiz,Bo Ray: pension delay"
  expect sorted_out(letters, ["{reply},,,L2"]) == "L1, L2+R1"
  expect sorted_out(letters, ["{reply},,,L1"]) == "L1+R1, L2"
  expect sorted_out(["{ann_forwarded},,C1", bo_forwarded], ["{reply},,,C1"]) == "L1+R1, L2"
}

test "a form isn't about those that it's sent to" {
  expect sorted_out([ann_forwarded, bo_direct], ["F1,08,form,Bo Ray; Sen. Ortiz,Pension delay"])
    == "L1+F1, L2+F1 settled"
}

test "a form about one constituent doesn't serve a legislator for another who is sent it" {
  expect sorted_out(
    [ann_forwarded, bo_direct],
    ["F1,08,form,Ann Lee,Bo Ray: pension delay,Sen. Ortiz"],
  ) == "L1+F1, L2"
}

test "staff, other legislators and names that are in no letter don't make a reply about anyone" {
  letters = [ann_forwarded, "L2,05,Bo Ray <9 Oak Rd>,Tax", "L3,05,Rep. Di Fox,Tax"]
  rest = each(
    "Pension delay,Legal Office; Rep. Di Fox",
    "Pension delay,Bo Ray <1 Ash Ln>",
    "Cy Diaz: pension delay",
    "Rep. Di Fox: pension delay",
  )
  expect sorted_out(letters, ["R1,08,answer,Sen. Ortiz,{rest}"]) == "L1+R1, L2, L3"
}

test "a recipient is known as a constituent by an address or a reference, too" {
  letters = [ann_forwarded, "L2,05,Bo Ray <9 Oak Rd>,Tax,,,C1"]
  expect sorted_out(letters, ["R1,08,answer,Sen. Ortiz,Pension delay,B. Ray <9 Oak Road>"])
    == "L1, L2; R1 reply_to_nothing"
  expect sorted_out(letters, ["R1,08,answer,Sen. Ortiz,Pension delay,B. Ray,,C1"])
    == "L1, L2+R1 settled; R1 reply_to_nothing"
}

test "a reply about one constituent doesn't reach a namesake at another address" {
  subject = each("Pension delay", "Ann Lee: pension delay")
  expect sorted_out(
    [ann_forwarded, "L3,04,Ann Lee,Reminder", "L2,05,Ann Lee <9 Oak Rd>,Tax,Sen. Ortiz"],
    ["R1,08,answer,Sen. Ortiz,{subject},Ann Lee <9 Oak Rd>"],
  ) == "L1+L3, L2; R1 reply_may_belong L2; R1 reply_may_belong L1"
}

// README.md gives this limit, and the way around it.
test "a surname on the cc line is a constituent only with a first name, an address or a reference" {
  letters = [ann_forwarded, "L2,05,Bo Ray <9 Oak Rd>,Tax"]
  reply = "R1,08,answer,Sen. Ortiz,Pension delay"
  expect sorted_out(letters, ["{reply},Mr Ray"]) == "L1+R1, L2"
  clearer = each("Bo Ray", "Mr Ray <9 Oak Rd>", "Mr Ray,,L2")
  expect sorted_out(letters, ["{reply},{clearer}"]).starts_with("L1, L2")
}

// README.md gives this limit, and the way around it.
test "an answer to a legislator that names no known constituent is paired by its subject" {
  reply = "R1,08,answer,Sen. Ortiz,Cy Diaz: pension delay"
  letters = [ann_forwarded, "L2,05,Cy Diaz,Tax,Sen. Ortiz"]
  expect sorted_out([ann_forwarded], [reply]) == "L1+R1"
  expect sorted_out(letters, [reply]) == "L1, L2; R1 reply_may_belong L2"
  expect sorted_out(letters, ["R1,08,answer,Sen. Ortiz,Diaz: pension delay,,,L2"]) == "L1, L2+R1"
}

// --- Choosing among the matters that a legislator forwarded (rule 16)

test "a reply to a legislator has to say which constituent it's about" {
  letters = ["L1,04,Ann Lee,Tax,Sen. Ortiz", "L2,04,Bo Ray,Tax refund,Sen. Ortiz"]
  expect sorted_out(letters, ["R1,06,answer,Sen. Ortiz,Tax"])
    == "L1, L2; R1 reply_fits_several L1 L2"
  expect sorted_out(letters, ["R1,06,answer,Sen. Ortiz,Bo Ray's tax refund"]) == "L1, L2+R1"
  expect sorted_out(letters, ["R1,06,answer,Sen. Ortiz,Tax,Bo Ray"]) == "L1, L2+R1 settled"
}

test "a reply may be about several constituents, or tie between one's matters" {
  letters = ["L1,04,Al,Tax,Sen. Ortiz", "L2,04,Bo,Tax,Sen. Ortiz", "L3,04,Cy,Tax,Sen. Ortiz"]
  expect sorted_out(letters, ["F1,06,form,Sen. Ortiz,Al and Cy: tax"]) == "L1+F1, L2, L3+F1"
  expect sorted_out(letters, ["R1,06,answer,Sen. Ortiz,Al and Cy: tax"])
    == "L1, L2, L3; R1 reply_fits_several L1 L3"
  expect sorted_out(letters, ["R1,06,answer,Sen. Ortiz,Al and Cy: rent"])
    == "L1, L2, L3; R1 reply_may_belong L1 L3"
  expect sorted_out(letters + ["L4,04,Al,Rent,Sen. Ortiz"], [
    "R1,06,answer,Sen. Ortiz,Al: tax and rent",
  ]) == "L1, L2, L3, L4; R1 reply_fits_several L1 L4"
}

test "of the matters that share a reference, a reply goes to the one that it's about" {
  expect sorted_out(
    ["L1,04,A. Lee,Tax,Sen. Ortiz,,C1", "L2,04,Bo James Lee,Tax,Sen. Ortiz,,C1"],
    ["R1,06,answer,Sen. Ortiz,Bo Lee,,,C1"],
  ) == "L1, L2+R1"
}

test "a subject chooses among one constituent's matters, but not between two people's" {
  letters = [
    "L1,04,Al,Tax,Sen. Ortiz,,C1",
    "L2,04,Al,Rent,Sen. Ortiz,,C1",
    "L3,04,Bo,Rent,Sen. Ortiz,,C1",
  ]
  expect sorted_out(letters, ["F1,06,form,Sen. Ortiz,Tax,,,C1"]) == "L1+F1, L2, L3+F1"
  expect sorted_out(letters, ["R1,06,answer,Sen. Ortiz,Tax,,,C1"])
    == "L1, L2, L3; R1 reply_fits_several L1 L3"
}

test "nor does it outweigh a reference" {
  expect sorted_out(
    ["L1,04,Al,Tax,Sen. Ortiz", "L2,04,Al,Rent,Sen. Ortiz,,C1"],
    ["R1,06,answer,Sen. Ortiz,Tax,,,C1"],
  ) == "L1, L2+R1"
}

test "waiting chooses between constituents for any reply but an answer to a legislator" {
  letters = ["L1,04,Al Lee <4 Elm St>,Tax,Sen. Ortiz", "L2,04,Al Lee <9 Oak Rd>,Tax,Sen. Ortiz"]
  first = "R1,05,answer,Al Lee <4 Elm St>,Tax,Sen. Ortiz"
  chosen = each("form,Sen. Ortiz", "ack,Sen. Ortiz", "copy,Sen. Ortiz", "answer,Al Lee")
  expect sorted_out(letters, [first, "R2,06,{chosen},Tax"]).starts_with("L1+R1 settled, L2+R2;")
  expect sorted_out(letters, [first, "R2,06,answer,Sen. Ortiz,{each("Tax", "Al Lee: tax")}"])
    == "L1+R1 settled, L2; L2 letter_may_belong L1; R2 reply_fits_several L1 L2"
}

test "a tie between constituents lists all of the matters that fit, even those that are answered" {
  expect sorted_out(
    [
      "L1,04,Al,Tax refund,Sen. Ortiz",
      "L2,04,Al,Pension tax,Sen. Ortiz",
      "L3,04,Bo,Tax,Sen. Ortiz",
    ],
    ["R1,05,answer,Al,Tax refund,Sen. Ortiz", "R2,06,answer,Sen. Ortiz,Tax"],
  ).ends_with("R2 reply_fits_several L1 L2 L3")
}

test "a name breaks a tie even if it's no constituent's" {
  expect sorted_out(
    ["L1,04,Rep. Di Fox,Tax,Sen. Ortiz", "L2,04,Al,Tax,Sen. Ortiz"],
    ["R1,06,answer,Sen. Ortiz,Di Fox: tax"],
  ) == "L1+R1, L2"
}

test "a word that follows a stranger's surname doesn't break a tie" {
  expect sorted_out(
    ["L1,04,Bill Lee,Dispute,Sen. Ortiz", "L2,04,Al,Dispute,Sen. Ortiz"],
    ["R1,06,answer,Sen. Ortiz,Cy Lee: bill dispute"],
  ) == "L1, L2; R1 reply_fits_several L1 L2"
}

test "a word that's also a surname doesn't break a tie" {
  expect sorted_out(
    ["L1,04,Mr Park,Park closure,Sen. Ortiz", "L2,04,Ann Lee,Park closure,Sen. Ortiz"],
    ["R1,06,answer,Sen. Ortiz,Park closure"],
  ) == "L1, L2; R1 reply_fits_several L1 L2"
}

// --- A legislator's own letter (rule 9)

test "an answer to a legislator's own letter isn't credited to a constituent" {
  forwarded = "L1,04,Ann Lee,Tax,Sen. Maria Ortiz"
  senator = each("Sen. Ortiz", "Senator M. Ortiz", "Sen. Maria Ortiz <2 Main St>")
  answer = "R1,07,answer,{senator},Tax"
  own = "05,Sen. Maria Ortiz <1 Capitol Sq>"
  expect sorted_out([forwarded, "L2,{own},Tax"], [answer]) == "L1, L2+R1 settled"
  expect sorted_out([forwarded, "L2,{own},Tax refund", "L3,{own},Tax appeal"], [answer])
    == "L1, L2, L3; L3 letter_may_belong L2; R1 reply_fits_several L2 L3"
}

test "an answer under a constituent's case number isn't credited to the legislator's own letter" {
  letters = ["L1,04,Ann Lee,Tax,Sen. Ortiz,,C1", "L2,05,Sen. Ortiz,Tax"]
  expect sorted_out(letters, ["R1,07,answer,Sen. Ortiz,Tax,,,C1"]) == "L1+R1, L2"
  expect sorted_out(letters, ["R1,07,answer,Ann Lee,Tax,Sen. Ortiz,,C1"]) == "L1+R1 settled, L2"
}

test "a legislator's own letter is answered under their title, though a reminder left it out" {
  expect sorted_out(
    ["L1,04,Sen. Maria Ortiz <1 Capitol Sq>,Tax", "L2,05,Maria Ortiz,Reminder"],
    ["R1,07,answer,Sen. Ortiz <1 Capitol Sq>,Tax"],
  ) == "L1+L2+R1 settled"
}

test "a reply about a constituent may still answer the legislator's own letter" {
  letters = [ann_forwarded, bo_forwarded, "L3,06,Sen. Ortiz,Bo Ray's pension delay"]
  expect sorted_out(letters, ["R1,08,answer,Sen. Ortiz,Bo Ray: pension delay"])
    == "L1, L2, L3+R1 settled"
  expect sorted_out(letters, ["R1,08,answer,Sen. Ortiz,Bo Ray: pension appeal"])
    == "L1, L2, L3; R1 reply_may_belong L2"
}

test "a reply that passes over a legislator's own letters has one row, with the oldest first" {
  letters = [ann_forwarded, bo_forwarded, "L3,06,Sen. Ortiz,Delay", "L4,07,Sen. Ortiz,Pension"]
  expect sorted_out(letters, [
    "R1,08,answer,Sen. Ortiz,Bo Ray: pension delay,{each("", "Senator Ortiz")}",
  ]) == "L1, L2, L3, L4; R1 reply_may_belong L2 L3 L4"
  expect sorted_out(
    [own_letter, bo_direct, "L3,06,Sen. Ortiz,Pension appeal"],
    ["R1,08,answer,Bo Ray,Pension delay,Sen. Ortiz"],
  ) == "L0, L2+R1 settled, L3; L3 letter_may_belong L0; R1 reply_may_belong L0 L3"
  expect sorted_out(
    [own_letter, "L1,05,Bo Ray,Pension,Sen. Ortiz", "L2,06,Bo Ray,Delay,Sen. Ortiz"],
    ["R1,08,answer,Sen. Ortiz,Bo Ray: pension delay"],
  ) == "L0, L1, L2; R1 reply_may_belong L0 L1 L2"
}

test "a legislator's own letter that names the constituent goes before a closer one that doesn't" {
  expect sorted_out(
    ["{own_letter},,,C0", bo_direct, "L3,06,Sen. Ortiz,Bo Ray's pension delay,,,C1"],
    ["R1,08,answer,Bo Ray,Pension delay,Sen. Ortiz"],
  ) == "L0, L2+R1 settled, L3+R1 settled; L3 letter_may_belong L0"
}

test "a reminder may be what names the constituent" {
  expect sorted_out(
    [own_letter, bo_direct, "L3,06,Sen. Ortiz,Reminder: Bo Ray's pension delay"],
    ["R1,08,answer,Bo Ray,Pension delay,Sen. Ortiz"],
  ) == "L0+L3+R1 settled, L2+R1 settled"
}

test "a reference may show that a recipient is the constituent whom a legislator named" {
  (name, expected) = each(
    ("Bo Ray", "L0+R1 settled, L2+R1 settled, L3"),
    ("Bea Ray", "L0, L2+R1 settled, L3; R1 reply_may_belong L0"),
  )
  expect sorted_out(
    ["L0,04,Sen. Ortiz,{name}: pension delay", "{bo_direct},,,C1", "L3,05,Bea Ray,Tax"],
    ["R1,08,answer,B. Ray,Pension delay,Sen. Ortiz,,C1"],
  ) == expected
}

test "a legislator who is addressed with no title isn't a constituent that the reply is about" {
  letters = ["L1,04,Rep. Di Fox,Tax,Sen. Ortiz", "L2,04,Sen. Al Wu,Tax", "L3,04,Bo Ray,Tax"]
  expect sorted_out(letters, ["R1,06,answer,Di Fox; Al Wu,Tax"]) == "L2+R1 settled, L3, L1+R1"
  expect sorted_out(letters, ["R1,06,answer,Bo Ray; Sen. Ortiz,Tax,Di Fox"])
    == "L2, L3+R1 settled, L1; R1 reply_to_nothing; R1 reply_may_belong L1"
}

test "a form to a constituent and a legislator still answers the legislator's own letter" {
  expect sorted_out([own_letter, bo_direct], ["F1,08,form,Bo Ray; Sen. Ortiz,Pension delay"])
    == "L0+F1 settled, L2+F1 settled"
}

// --- What a copy is a copy of (rule 10)

test "a copy of an answer that was never logged is reported" {
  expect sorted_out(["L1,04,Al,Tax"], ["R1,05,copy,Al,Tax"]) == "L1+R1; R1 reply_settles_nothing L1"
}

test "a copy of an acknowledgment doesn't pass for a copy of the answer" {
  letters = ["L1,04,Al,Tax,Sen. Ortiz"]
  (ack, answer) = ("A1,05,ack,Al,Tax", "R1,07,answer,Al,Tax")
  expect sorted_out(letters, [ack, answer, "R2,08,copy,Sen. Ortiz,Tax,,,A1"])
    == "L1+A1+R1+R2; R2 reply_settles_nothing L1"
  expect sorted_out(letters, [ack, answer, "R2,08,answer,Sen. Ortiz,Tax,,,A1"])
    == "L1+A1+R1+R2 settled"
  expect sorted_out(letters, ["R1,05,ack,Al,Tax", answer, "R2,08,copy,Sen. Ortiz,Tax,,,R1"])
    == "L1+R1+R1+R2 settled"
}

test "a copy of another matter's answer doesn't end a wait in this one" {
  letters = ["L1,04,Al,Tax,Sen. Ortiz", "L2,05,Bo,Tax", "L3,07,Al,Reminder"]
  (first, second) = ("R1,06,answer,Al,Tax", "R2,06,answer,Bo,Tax")
  expect sorted_out(letters, [first, second, "R3,08,copy,Sen. Ortiz,Tax,,,R2"])
    == "L1+L3+R1, L2+R2 settled; R3 reply_to_nothing"
  expect sorted_out(letters, [first, second, "R3,08,copy,Al,Tax,Sen. Ortiz,,R2"])
    == "L1+L3+R1, L2+R2 settled; R3 reply_may_belong L1"

  // A new answer may quote another's id, as its template.
  fine = each("R3,08,copy,Al,Tax,Sen. Ortiz,,R1", "R3,08,answer,Al,Tax,Sen. Ortiz,,R2")
  expect sorted_out(letters, [first, second, fine]) == "L1+L3+R1+R3 settled, L2+R2 settled"
}

test "a copy of a reply that wasn't paired ends nobody's wait" {
  unpaired = each("ack,Al,Your letter", "answer,Al,Rent")
  expect sorted_out(
    ["L1,04,Al,Tax,Sen. Ortiz"],
    ["R1,05,answer,Al,Tax", "R2,06,{unpaired}", "R3,08,copy,Sen. Ortiz,Tax,,,R2"],
  ).starts_with("L1+R1; ")
}

test "a copy of an old answer doesn't pass for the answer to a letter that quotes it" {
  expect sorted_out(
    ["L1,04,Al,Tax", "L2,06,Al,Rent,Sen. Ortiz,,R1"],
    ["R1,05,answer,Al,Tax", "R2,07,answer,Al,Rent", "R3,08,copy,Sen. Ortiz,Tax,,,R1"],
  ) == "L1+R1 settled, L2+R2; R3 reply_to_nothing"
}

test "a copy of several answers is listed once for each person, with the answers in order of sending" {
  docket = docket_of(
    ["L1,04,Al,Tax,Jo Kim,Why?; When?", "L2,04,Al,Tax,Sen. Ortiz"],
    [
      "R1,07,answer,Jo Kim,Tax,,why",
      "R2,06,answer,Jo Kim,Tax,,when",
      "C1,08,copy,Sen. Ortiz,Tax,Al; Senator Ortiz; Jo Kim",
    ],
  )
  expect docket.doubts.map(doubt => "{doubt.person}: {doubt.answers.join(" ")}")
    == ["Sen. Ortiz: R2 R1", "Al: R2 R1"]
}
