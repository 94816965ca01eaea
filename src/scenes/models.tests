// The server against two plain models, which share none of its code.
import server/scenarios
import /src/main { with_server }
import ./helpers {
  Entry, any_score, burial, entry_of, inbox, introductions, john_thackeray, register_of, sign_up,
  want,
}

with scenarios

// ## Dates and introductions

// John Thackeray's entries, in the order that they're posted.
table Record   | kind: Str | year: Int {
  baptism_1790 | "baptism" | 1790
  baptism_1855 | "baptism" | 1855
  burial_1850  | "burial"  | 1850
  burial_1870  | "burial"  | 1870
}

table Birth | text: Str | baptism: Record? {
  unknown   | ""        | none
  early     | "1790"    | :baptism_1790
  late      | "1855"    | :baptism_1855
}

type Member = ann | bo
type Deed = accept(Record) | reject(Record) | withdraw(Record) | revise(Birth) | start_again
data Action { member: Member, deed: Deed }

data ModelSearch {
  born: Birth = :unknown,
  accepted: Set<Record> = Set(),
  rejected: Set<Record> = Set(),
}

// Nobody has two baptisms or two burials, or is buried before they're born.
fn ModelSearch.allows(self, record: Record) -> Bool {
  var known = copy @accepted
  if @born.baptism is some(baptism) { _ = known.add(baptism) }

  known.all(other => {
    if other.kind == record.kind {
      other == record
    } else {
      (other.kind == "baptism") == (other.year < record.year)
    }
  })
}

// Returns the status that the server should answer with.
fn ModelSearch.apply(edit self, deed: Deed) -> Int {
  match deed {
    :accept(record) => {
      if @rejected.has(record) or not @allows(record) { return 409 }
      _ = @accepted.add(record)
      200
    }
    :reject(record) => {
      _ = @accepted.swap_remove(record)
      _ = @rejected.add(record)
      204
    }
    :withdraw(record) => if @accepted.swap_remove(record) { 204 } else { 404 }
    :revise(born) => {
      revised = ModelSearch { ..self, born }
      if not @accepted.all(record => revised.allows(record)) { return 409 }
      @born = born
      200
    }
    :start_again => {
      self = ModelSearch {}
      204
    }
  }
}

fn ModelSearch.leads(self) -> List<Record> {
  Record.all.filter(
    record => @allows(record) and not @accepted.has(record) and not @rejected.has(record)
  )
}

test "leads and introductions are those of a plain model, whatever is decided" (
  actions: [Action; 14],
) {
  set_time_limit(5m)
  with_server(() => {
    members = Member.all.map(member => sign_up(member.name))
    haworth = register_of(members[0])
    ids = Record.all.map(
      record => haworth.add(entry_of(record.kind, "{record.year}", john_thackeray))
    )
    var searches = members.map(member => want(member, john_thackeray))
    var models = members.map(_ => ModelSearch {})
    for action in actions {
      who = Int(action.member)
      reply = match action.deed {
        :accept(record) => searches[who].accept(ids[Int(record)])
        :reject(record) => searches[who].reject(ids[Int(record)])
        :withdraw(record) => searches[who].withdraw(ids[Int(record)])
        :revise(born) => searches[who].revise(john_thackeray.born(born.text))
        :start_again => searches[who].delete()
      }

      expect reply.status() == models[who].apply(action.deed)
      if action.deed is :start_again { searches[who] = want(members[who], john_thackeray) }

      for at, model in models {
        leads = model.leads().map(record => ids[Int(record)])
        expect inbox(members[at], any_score).entry_ids() == leads.reversed()
        expect searches[at].best_leads(any_score).entry_ids().sorted() == leads
        expect introductions(members[at])
          == model.accepted.intersection(models[1 - at].accepted).size
      }
    }
  })
}

// ## Rejected wordings

// All that differs among the burials below, so that accepting one rules out none of the others.
// There are more of these than entries, so some correction is always possible.
type Trade = weaver | miller | tailor | cooper
type EntryNumber = Int where 0 <= it <= 2

data Wording { trade: Trade, is_shouted: Bool }

fn Wording.entry(self) -> Entry {
  trade = if @is_shouted { @trade.name.upper_ascii() + "!" } else { @trade.name }
  burial("1850", john_thackeray.trade(trade))
}

type Whose = anns_first | anns_second | bos
type Choice = accept | reject | withdraw | start_again

// A volunteer corrects the entry, or posts one if it isn't there yet. A researcher then decides
// about it, or else about the last.
data Turn { entry: EntryNumber, wording: Wording, whose: Whose, choice: Choice }

data ModelDecisions {
  accepted: Set<Int> = Set(),
  rejected: Set<Int> = Set(),
  rejected_trades: Set<Trade> = Set(),
}

// What each entry says, oldest first, and what has been decided for each search.
data ModelRegister { entries: List<Trade>, searches: List<ModelDecisions> }

fn ModelRegister.is_lead(self, who: Int, at: Int) -> Bool {
  search = @searches[who]
  not search.accepted.has(at)
    and not search.rejected.has(at)
    and not search.rejected_trades.has(@entries[at])
}

// This and `decide` return the status that the server should answer with.
fn ModelRegister.transcribe(edit self, at: Int, trade: Trade) -> Int {
  if @searches.any(search => search.accepted.has(at)) { return 409 }
  if @entries.has(trade) and @entries.get(at) != trade { return 409 }
  if at >= @entries.size {
    @entries.push(trade)
    return 201
  }

  @entries[at] = trade
  200
}

fn ModelRegister.decide(edit self, who: Int, at: Int, choice: Choice) -> Int {
  match choice {
    :accept => {
      if @is_lead(who, at) { _ = @searches[who].accepted.add(at) }
      if @searches[who].accepted.has(at) { 200 } else { 409 }
    }
    :reject => {
      _ = @searches[who].accepted.swap_remove(at)
      _ = @searches[who].rejected.add(at)
      _ = @searches[who].rejected_trades.add(@entries[at])
      204
    }
    :withdraw => if @searches[who].accepted.swap_remove(at) { 204 } else { 404 }
    :start_again => {
      @searches[who] = ModelDecisions {}
      204
    }
  }
}

test "just what was rejected stays hidden, whatever is posted and corrected" (turns: [Turn; 50]) {
  set_time_limit(5m)
  with_server(() => {
    (ann, bo) = (sign_up("ann"), sign_up("bo"))
    (owners, haworth) = ([ann, ann, bo], register_of(bo))
    var ids = List<Text>(), searches = owners.map(owner => want(owner, john_thackeray))
    var model = ModelRegister { entries: [], searches: owners.map(_ => ModelDecisions {}) }
    for turn in turns {
      transcribed = match ids.get(turn.entry) {
        some(id) => haworth.correct(id, turn.wording.entry())
        none => haworth.post(turn.wording.entry())
      }

      expect transcribed.status() == model.transcribe(turn.entry, turn.wording.trade)
      if transcribed.status() == 201 { ids.push(transcribed.text_at("id")) }

      (who, at) = (Int(turn.whose), min(turn.entry, ids.size - 1))
      decided = match turn.choice {
        :accept => searches[who].accept(ids[at])
        :reject => searches[who].reject(ids[at])
        :withdraw => searches[who].withdraw(ids[at])
        :start_again => searches[who].delete()
      }

      expect decided.status() == model.decide(who, at, turn.choice)
      if turn.choice is :start_again { searches[who] = want(owners[who], john_thackeray) }

      var everyones_leads = List<Text>()
      for search, wanted in searches {
        var leads = List<Text>()
        for number, id in ids {
          if model.is_lead(search, number) { leads.push(id) }
        }

        expect wanted.best_leads(any_score).entry_ids().sorted() == leads
        everyones_leads += leads
      }

      inboxes = [ann, bo].flat_map(member => inbox(member, any_score).entry_ids())
      expect inboxes.sorted() == everyones_leads.sorted()
    }
  })
}
