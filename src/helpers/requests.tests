// The calls that tests make. Each helper that ends in -ing builds one, for a client's `send` or for
// `answer`. Where one takes a recipe's `name`, that stands for the promise which the member has
// read.
import calls { Edit, ExportCall, Seen, Upload }
import server/scenarios { TestClient }
import ../../share/contest { Award, Findings, Outcome, Terms }
import ../../share/glaze { Atmosphere, Cone, Grams, Promise, celadon, promise_of }
import ../../share/kiln { Details }
import ../../share/tweak { Tweak, adding }
import ../board
import ../challenges { NewChallenge }
import ../entries { NewEntry }
import ../judging
import ../loading
import ../loads { NewLoad }
import ../moving
import ../photos
import ../picture { tagged_png }
import ../recipes
import ../reports { NewReport, ShownReport }
import ../tiles
import ../unloading { Mark, Unloading }

// Returns what the server says when it refuses a call, or else "accepted".
pub fn answer<T: Owned>(member: TestClient, call: ExportCall<T>) -> Text {
  _ = member.send(call) catch refusal { return refusal.message }
  "accepted"
}

// ## Challenges and recipes

// It closes in a week.
pub fn celadon_challenge(title: Str = "Spring Celadon", award: Award = 100) -> NewChallenge {
  terms = Terms { title, brief: "Take it somewhere new.", closes_at: Clock.now() + 168h }
  NewChallenge { terms, award, promise: promise_of("Leach"), formula: celadon() }
}

pub fn hosted_by(member: TestClient, award: Award = 100) -> Text {
  member.send(Server.challenges.host(celadon_challenge(award: award)))
}

pub fn closing(judge: TestClient, id: Str) -> ExportCall<()> {
  Server.challenges.close(id, Seen.of(judge.send(Server.board.get(id)).terms))
}

// With no `tweak`, the entry adds two parts of a material that has its name.
pub fn entering(id: Str, parent: Size, name: Str, tweak: Tweak? = none) -> ExportCall<Size> {
  entry = NewEntry { tweak: tweak else adding(name), promise: promise_of(name) }
  Server.entries.enter(id, parent, entry)
}

pub fn rewording(id: Str, number: Size, name: Str, new_name: Str) -> ExportCall<Promise> {
  Server.entries.reword(id, number, Edit.of(promise_of(name), promise_of(new_name)))
}

// The starting recipe is number 0.
pub fn withdrawing(
  id: Str,
  number: Size,
  name: Str,
  reason: Str = "It shivers.",
) -> ExportCall<()> {
  Server.entries.withdraw(id, number, Seen.of(promise_of(name)), reason)
}

// The points that each recipe has kept, from the starting one on.
pub fn kept(member: TestClient, id: Str) -> List<Int> {
  member.send(Server.board.get(id)).cards.map(card => card.points.kept)
}

// ## Reports

pub fn found(outcome: Outcome) -> Findings { Findings { outcome, clay: "Porcelain", notes: "" } }

pub fn new_report(outcome: Outcome) -> NewReport {
  NewReport { outcome, clay: "Porcelain", notes: "" }
}

pub fn reporting(id: Str, number: Size, name: Str, outcome: Outcome = :success) -> ExportCall<()> {
  Server.reports.file(id, number, Seen.of(promise_of(name)), new_report(outcome))
}

pub fn revising(id: Str, number: Size) -> ExportCall<Findings> {
  Server.reports.revise(id, number, Edit.of(found(:success), found(:miss)))
}

pub fn deleting(id: Str, number: Size) -> ExportCall<()> {
  Server.reports.delete(id, number, Seen.of(found(:success)))
}

pub fn striking(judge: TestClient, id: Str) -> ExportCall<()> {
  Server.judging.strike(id, newest_report(judge, id), "Wrong cone.")
}

pub fn restoring(judge: TestClient, id: Str) -> ExportCall<()> {
  Server.judging.restore(id, newest_report(judge, id))
}

// The newest comes first.
pub fn findings_on(member: TestClient, id: Str, number: Size) -> List<Findings> {
  member.send(Server.recipes.get(id, number)).firings.map(it => it.findings)
}

// The newest report on the challenge's first entry, as this member sees it.
fn newest_report(member: TestClient, id: Str) -> Seen<ShownReport> {
  Seen.of(member.send(Server.recipes.get(id, 1)).firings[0])
}

pub fn adding_photo(id: Str) -> ExportCall<()> {
  Server.photos.set(id, 1, Upload {
    client_file_name: "a.png",
    client_content_type: "image/png",
    bytes: tagged_png(),
  })
}

// This is the photo with the newest report on the challenge's first entry.
pub fn photo_id(member: TestClient, id: Str) -> Text {
  member.send(Server.recipes.get(id, 1)).firings[0].photo_id else panic("it has no photo")
}

// ## Kiln loads

pub fn starting(
  name: Str,
  cone: Cone = 10,
  atmosphere: Atmosphere = :reduction,
  batch: Grams = 200,
) -> ExportCall<Text> {
  Server.loads.start(NewLoad { details: Details { name, batch }, cone, atmosphere })
}

pub fn deleting_load(owner: TestClient, load_id: Str) -> ExportCall<()> {
  Server.loads.delete(load_id, Seen.of(owner.send(Server.tiles.get(load_id)).summary))
}

pub fn adding_tile(load_id: Str, id: Str, number: Size, name: Str) -> ExportCall<Int> {
  Server.loading.add(load_id, id, number, Seen.of(promise_of(name)))
}

pub fn moving_tile(load_id: Str, number: Int, target_id: Str) -> ExportCall<()> {
  Server.moving.move(load_id, number, target_id)
}

pub fn accepting(load_id: Str, number: Int, name: Str) -> ExportCall<()> {
  Server.unloading.accept(load_id, number, Seen.of(promise_of(name)))
}

// Each of these tiles is a success, on porcelain.
pub fn unloading_tiles(load_id: Str, numbers: [Int]) -> ExportCall<()> {
  marks = numbers.map(number => Mark { number, outcome: :success, notes: "" })
  Server.unloading.unload(load_id, Unloading { clay: "Porcelain", marks })
}
