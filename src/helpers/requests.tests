// The calls that tests make. Each helper that ends in -ing builds one, for a client's `send` or for
// `answer`. Where one takes a recipe's `name`, that stands for the promise which the member has
// read.
import calls { Edit, ExportCall, Seen, Upload }
import server/scenarios { TestClient }
import ../../share/contest { Award, Findings, Outcome, Terms }
import ../../share/glaze { Atmosphere, Cone, Promise, celadon, promise_of }
import ../../share/kiln { Details }
import ../../share/tweak { Tweak, adding }
import ../board
import ../challenges { NewChallenge }
import ../entries { NewEntry }
import ../judging
import ../loading
import ../loads { NewLoad }
import ../moving
import ../photos
import ../picture { tagged_png }
import ../recipes
import ../reports { Answer, Firing }
import ../tiles
import ../unloading { Mark, Unloading }

// Returns what the server says when it refuses a call, or else "accepted".
pub fn answer<T: Owned>(member: TestClient, call: ExportCall<T>) -> Text {
  _ = member.send(call) catch refusal { return refusal.message }
  "accepted"
}

// ## Challenges and recipes

// It closes in a week.
pub fn celadon_challenge(title: Str = "Spring Celadon", award: Award = 100) -> NewChallenge {
  terms = Terms { title, brief: "Take it somewhere new.", closes_at: Clock.now() + 168h }
  NewChallenge { terms, award, promise: promise_of("Leach"), formula: celadon() }
}

pub fn hosted_by(member: TestClient, award: Award = 100) -> Text {
  member.send(Server.challenges.host(celadon_challenge(award: award)))
}

pub fn close(judge: TestClient, id: Str) {
  judge.send(Server.challenges.close(id, Seen.of(judge.send(Server.board.get(id)).terms)))
}

// The entry adds a material, and is named after it.
pub fn entering(id: Str, parent: Size, name: Str) -> ExportCall<Size> {
  Server.entries.enter(id, parent, NewEntry { tweak: adding(name), promise: promise_of(name) })
}

pub fn enter(member: TestClient, id: Str, parent: Size, name: Str, tweak: Tweak) {
  _ = member.send(Server.entries.enter(id, parent, NewEntry { tweak, promise: promise_of(name) }))
}

pub fn rewording(id: Str, number: Size, name: Str) -> ExportCall<Promise> {
  Server.entries.reword(id, number, Edit.of(promise_of(name), promise_of("Jade")))
}

pub fn withdrawing(id: Str, number: Size, name: Str) -> ExportCall<()> {
  Server.entries.withdraw(id, number, Seen.of(promise_of(name)), "It shivers.")
}

pub fn withdraw_rutile(judge: TestClient, id: Str) {
  judge.send(Server.entries.withdraw(id, 1, Seen.of(promise_of("Rutile")), "Runs off the pot"))
}

// ## Reports

pub fn found(outcome: Outcome) -> Findings { Findings { outcome, clay: "Porcelain", notes: "" } }

pub fn answering(outcome: Outcome) -> Answer { Answer { outcome, clay: "Porcelain", notes: "" } }

pub fn reporting(id: Str, number: Size, name: Str, outcome: Outcome = :success) -> ExportCall<()> {
  Server.reports.file(id, number, Seen.of(promise_of(name)), answering(outcome))
}

pub fn revising(id: Str, number: Size) -> ExportCall<Findings> {
  Server.reports.revise(id, number, Edit.of(found(:success), found(:miss)))
}

pub fn deleting(id: Str, number: Size) -> ExportCall<()> {
  Server.reports.delete(id, number, Seen.of(found(:success)))
}

pub fn striking(judge: TestClient, id: Str) -> ExportCall<()> {
  Server.judging.strike(id, newest_report(judge, id), "Wrong cone.")
}

pub fn restoring(judge: TestClient, id: Str) -> ExportCall<()> {
  Server.judging.restore(id, newest_report(judge, id))
}

// The newest report on the challenge's first entry, as this member sees it.
fn newest_report(member: TestClient, id: Str) -> Seen<Firing> {
  Seen.of(member.send(Server.recipes.get(id, 1)).firings[0])
}

pub fn adding_photo(id: Str) -> ExportCall<()> {
  Server.photos.set(id, 1, Upload {
    client_file_name: "a.png",
    client_content_type: "image/png",
    bytes: tagged_png(),
  })
}

// This is the photo with the newest report on the challenge's first entry.
pub fn photo_id(member: TestClient, id: Str) -> Text {
  member.send(Server.recipes.get(id, 1)).firings[0].photo_id else panic("it has no photo")
}

// ## Kiln loads

// Its batches are of 200 g.
pub fn starting(
  name: Str,
  cone: Cone = 10,
  atmosphere: Atmosphere = :reduction,
) -> ExportCall<Text> {
  Server.loads.start(NewLoad { details: Details { name, batch: 200 }, cone, atmosphere })
}

pub fn deleting_load(owner: TestClient, load_id: Str) -> ExportCall<()> {
  Server.loads.delete(load_id, Seen.of(owner.send(Server.tiles.get(load_id)).summary))
}

pub fn adding_tile(load_id: Str, id: Str, number: Size, name: Str) -> ExportCall<Int> {
  Server.loading.add(load_id, id, number, Seen.of(promise_of(name)))
}

pub fn moving_tile(load_id: Str, number: Int, target_id: Str) -> ExportCall<()> {
  Server.moving.move(load_id, number, target_id)
}

pub fn accepting(load_id: Str, number: Int, name: Str) -> ExportCall<()> {
  Server.unloading.accept(load_id, number, Seen.of(promise_of(name)))
}

// Each of these tiles is a success, on porcelain.
pub fn unloading_tiles(load_id: Str, numbers: [Int]) -> ExportCall<()> {
  marks = numbers.map(number => Mark { number, outcome: :success, notes: "" })
  Server.unloading.unload(load_id, Unloading { clay: "Porcelain", marks })
}
