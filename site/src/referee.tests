// A slow referee, written from the ticket alone. It works on text, and shares no rule.
import ./board { Board }
import ./book { load_book }
import ./contest { Contest }
import ./helpers { word }
import ./morse { Letter }
import ./trading

const chart: Str = """
  .- -... -.-. -.. . ..-. --. .... .. .--- -.- .-.. -- -. --- .--. --.- .-. ... - ..- ...- .-- -..-
  -.-- --..
  """

const codes: List<Text> = chart.words().list().map(code => "{code}")

fn steps(text: Str) -> Text { text.bytes.map(byte => "{codes[byte - 'A']}").join("") }

// How many steps come before each break.
fn breaks(text: Str) -> List<Int> {
  List.filled_by(text.size - 1, at => Int(steps(text[..at + 1]).size))
}

fn score(lead: Str, answer: Str) -> Int {
  (one, other) = (breaks(lead), breaks(answer))
  (one + other).count(gap => one.has(gap) != other.has(gap))
}

data Referee { by_steps: Map<Text, List<Text>>, played: List<Text> = [] }

fn new_referee() -> Referee {
  var by_steps = Map<Text, List<Text>>()
  for entry in load_book() {
    by_steps.get_or_insert(steps(entry.text()), []).push(entry.text())
  }

  Referee { by_steps }
}

fn Referee.answers(self, lead: Str) -> List<Text> {
  (@by_steps.get(steps(lead)) else []).filter(text => text != lead and not @played.has(text))
}

fn Referee.leads(self) -> List<Text> {
  var all = List<Text>()
  for _, texts in @by_steps {
    left = texts.filter(text => not @played.has(text))
    if left.size > 1 { all.append(left) }
  }

  all.sort()
  latest = @played.last() else return all
  following = all.filter(text => text[0] == latest[latest.size - 1])
  if following.is_empty() { all } else { following }
}

fn best(lead: Str, answers: [Text]) -> Text {
  answers.sorted().max_by(answer => score(lead, answer)) else panic("{lead} has no answer")
}

// The player picks any allowed word, or else has the lead suggested from one letter.
data Turn { lead: u16, answer: u8, suggest_from: Letter? }

test "a dance-off goes as the referee says" (first: Turn, second: Turn, third: Turn) {
  set_time_limit(120s)
  book = load_book()
  var referee = new_referee(), contest = Contest(Frozen.of(book)), player = 0, ruby = 0
  for turn in [first, second, third] {
    leads = referee.leads()
    for entry in book[turn.lead % 400..].chunks(400).map(chunk => chunk[0]) {
      expect (trading.refusal(entry, contest.played, book) is none) == leads.has(entry.text())
    }

    var lead = leads[turn.lead % leads.size]
    if turn.suggest_from is some(letter) and not leads.has(letter.text()) {
      lead = leads.first_where(text => text.starts_with(letter.text())) else leads[0]
      expect contest.suggest([letter]) == word(lead)
      ruby += 1
    }

    reply = best(lead, referee.answers(lead))
    referee.played.extend([lead, reply])
    ruby += score(lead, reply)

    backward = reply.bytes.reversed().utf8_lossy()
    her_leads = referee.leads()
    her_lead = her_leads.first_where(text => text >= backward) else her_leads[0]
    answers = referee.answers(her_lead)
    answer = answers[turn.answer % answers.size]
    referee.played.extend([her_lead, answer])
    player += score(her_lead, answer)

    expect contest.lead(word(lead)) and contest.go_on()
    expect contest.answer(word(answer)) and contest.go_on()
    expect contest.played.map(played => played.text()) == referee.played
    expect (contest.player_total(), contest.ruby_total()) == (player, ruby)
  }

  expect contest.outcome()
    == if player == ruby { :tie } else if player > ruby { :win } else { :loss }
}

// Ruby's leads after these have ties among their answers, or a rhythm with played words in it.
test "from any letter breaks, hints end at the answer that the referee would choose" {
  set_time_limit(120s)
  var referee = new_referee(), contest = Contest(Frozen.of(load_book()))
  expect contest.lead(word(each("see", "tap", "bland", "oath"))) and contest.go_on()
  referee.played = contest.played.map(played => played.text())
  lead = referee.played[2]
  answers = referee.answers(lead)
  blank = Board(contest.routine() else panic("Ruby has led"))
  for number in 0..2.pow(blank.gap_count()) {
    var board = copy blank, placed = List<Int>()
    for gap in 0..board.gap_count() {
      if number / 2.pow(gap) % 2 == 0 { continue }
      board.cycle(gap)
      placed.push(gap + 1)
    }

    lost = answers.map(answer => placed.count(gap => not breaks(answer).has(gap)))
    suited =
      answers.filter(answer => placed.count(gap => not breaks(answer).has(gap)) == lost.min())
    goal = best(lead, suited)
    while board.answer() is none {
      hint = contest.take_hint(edit board) else panic("the board isn't an answer")
      expect (hint.now != :no_break) == breaks(goal).has(hint.gap + 1)
    }

    expect suited.has(board.reading().text()) and contest.take_hint(edit board) is none
  }
}
