// The steps that generated histories are made of. There are so few applications, records and files
// that steps often meet. driver.tests takes them in the real code, and model.tests in a plain
// model.
import ./reviews { Decision }

// The policy that every history is played under.
pub const grace_hours = 2
pub const hold_percent = 50

pub type App = billing | crm
pub type Record = first | second
pub type FileNumber = Int where 0 <= it <= 2
pub const file_numbers: List<Int> = [0, 1, 2]
pub data Use { record: Record, file: FileNumber }
pub type Uses = List<Use> where it.size <= 4
pub type Without = List<App> where it.size <= 2
pub type Page = Int where 1 <= it <= 2
pub type Pages = Int where 0 <= it <= 2
pub type BatchSize = Int where 1 <= it <= 2

pub type Step =
  | attach(App, Use)
  | detach(App, Use)
  | begin(App)
  | page(App, Page, Uses)
  | finish(App, Pages)
  | whole_inventory(App, Uses)
  | review(App, Decision)
  | batch(App, BatchSize)  // Each of its accepted inventories drops one batch.
  | sweep                  // Every accepted inventory is applied to its end.
  | tidy                   // The rows of old inventories are removed.
  | hour_passes
  | set_aside(FileNumber)
  | purge(FileNumber, Without)

// What becomes of an inventory once its pages are in.
pub type Ending = unfinished | finished | rejected

// Whether each of an application's six possible links is meant. Drawn lists of them are too short.
pub type Choice = [Bool; 6]

pub fn chosen(choice: Choice, record: Record) -> Uses {
  file_numbers.filter(file => choice[Int(record) * 3 + file]).map(file => Use { record, file })
}

pub fn all_chosen(choice: Choice) -> List<Use> { chosen(choice, :first) + chosen(choice, :second) }

pub fn pages_of(choice: Choice) -> List<Step> {
  [:page(:billing, 1, chosen(choice, :first)), :page(:billing, 2, chosen(choice, :second))]
}

pub type Event = attach(Use) | detach(Choice) | approve | approve_and_sweep

pub fn steps_of(event: Event) -> List<Step> {
  match event {
    :attach(use) => [:attach(:billing, use)]
    :detach(choice) => all_chosen(choice).map(use => Step.detach(:billing, use))
    :approve => [:review(:billing, :approve)]
    :approve_and_sweep => [:review(:billing, :approve), :sweep]
  }
}
