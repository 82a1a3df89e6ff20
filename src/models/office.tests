// Compares the server with plain models of who the treasurer is, and of whose invitation works.
// They share no code with it.
import server/scenarios { TestClient, kill }
import ../main { with_server }
import ../scenes/common {
  hand_over, invite, is_bad_code, join, log_in, member_id, new_cooperative, set_access,
  start_with_treasurer,
}

type Person = tere | ana | beto | nora | olga
type OfficeStep = start_with(Person) | hand_to(Person)
type OfficeSteps = List<OfficeStep> where it.size <= 6

test "however the office changes hands, just one member has it" (steps: OfficeSteps)
    with scenarios {
  set_time_limit(120s)
  with_server(() => {
    (tere, ana, beto) = new_cooperative()
    var people: List<Person> = [:tere, :ana, :beto], holder = 0
    var clients: List<TestClient> = [tere, ana, beto]
    for step in steps {
      match step {
        :start_with(person) => {
          start_with_treasurer(person.name)
          if not people.has(person) {
            holder = people.size
            people.push(person)
            clients.push(log_in(person.name))
          }
        }
        :hand_to(person) => {
          successor = people.find(person) else continue
          status = hand_over(clients[holder], member_id(tere, successor)).status()
          expect status == if successor == holder { 403 } else { 204 }
          holder = successor
        }
      }

      for at, client in clients {
        expect client.get("/years/2027/shares").status() == if at == holder { 200 } else { 403 }
      }
    }
  })
}

type CodeStep =
  | invite(Person)
  | use_code(Person)
  | shut_out(Person)
  | let_in(Person)
  | hand_to(Person)
  | start_with(Person)

type CodeSteps = List<CodeStep> where it.size <= 10

// A plain model of whose invitation works.
data Roster {
  people: List<Person> = [:tere],
  joined: List<Person> = [:tere],
  shut_out: List<Person> = [],
  treasurer: Person = :tere,
  issued: List<(Person, Text)> = [],
  working: Map<Person, Text> = Map(),
}

// Takes a step in both the model and the server.
fn Roster.take_step(edit self, step: CodeStep) {
  treasurer = log_in(@treasurer.name)
  match step {
    :invite(person) => {
      if @joined.has(person) or @shut_out.has(person) { return }
      code = invite(treasurer, person.name).text_at("code")
      @people.push_unique(person)
      @issued.push((person, code))
      @working[person] = code
    }
    :use_code(person) => {
      (_, code) = @issued.last_where(it => it.0 == person) else return
      @try_code(person, code)
    }
    :shut_out(person) => {
      if person == @treasurer { return }
      id = member_id(treasurer, @people.find(person) else return)
      expect set_access(treasurer, id, false).status() == 204
      @shut_out.push(person)
      _ = @working.swap_remove(person)
    }
    :let_in(person) => {
      if person == @treasurer { return }
      id = member_id(treasurer, @people.find(person) else return)
      expect set_access(treasurer, id, true).status() == 204
      @shut_out.retain(it => it != person)
    }
    :hand_to(person) => {
      id = member_id(treasurer, @people.find(person) else return)
      is_active = @joined.has(person) and not @shut_out.has(person)
      status = hand_over(treasurer, id).status()
      expect status == if person == @treasurer { 403 } else if is_active { 204 } else { 409 }
      if status == 204 { @give_office_to(person) }
    }
    :start_with(person) => {
      kill()
      start_with_treasurer(person.name)
      if @people.has(person) { return }
      @people.push(person)
      @joined.push(person)
      @give_office_to(person)
    }
  }
}

fn Roster.give_office_to(edit self, person: Person) {
  @treasurer = person
  @working.clear()
}

fn Roster.try_code(edit self, person: Person, code: Str) {
  if @working.get(person) != code {
    expect is_bad_code(code)
    return
  }

  expect join(code, "{person.name} password").status() == 204
  @joined.push(person)
  _ = @working.swap_remove(person)
}

test "a code works until it's used, replaced or withdrawn, or the office changes hands" (
  steps: CodeSteps,
) with scenarios {
  set_time_limit(120s)
  with_server(() => {
    var roster = Roster {}
    first: List<CodeStep> = [:invite(:ana), :use_code(:ana), :invite(:beto)]
    for step in first + steps { roster.take_step(step) }
    for (person, code) in copy roster.issued { roster.try_code(person, code) }
  })
}
