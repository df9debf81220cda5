// The reasons why the book turns a command down. Nothing is recorded when it does.
import time { Date }

pub type Refusal = name_taken(name: Text) | in_the_future(Date)

pub fn Refusal.message(self) -> Text {
  match self {
    :name_taken(name) => "there's already a population called {name}"
    :in_the_future(date) => "{date} is in the future, and only finished work is recorded"
  }
}
