// A shopper skims two products at full speed. An announcement cuts into the first one's price, and
// a keypress skips the rest. Each letter stands for a sound code, so that the speech can be
// printed.

import speech { Driver, Event, Message, MessageId }
import speech/chip { Chip, Voice }
import speech/simulator { SimulatedChip, Simulation }

const skimming = Voice { pitch: 6, speed: 15 }
const announcing = Voice { pitch: 12, speed: 9 }

type Shop {
  driver: Driver,
  // The driver reports words by number, so the caller keeps their text.
  scripts: Map<MessageId, List<Text>> = Map(),
  now: Duration = 0ms,
}

fn Shop.print(self, line: Str) { Console.print("{"{@now.ms()}".pad_start(5)} ms  {line}") }

fn Shop.describe(edit self, name: Str, price: Str, details: Str) {
  @print("APP    reads \"{name} {price} {details}\"")
  var message = Message(skimming)
  for word in name.words() { message.add_word(word) }
  message.add_price(price.bytes.words().list())
  for word in details.words() { message.add_word(word) }
  id = @driver.say(message)
  @scripts[id] = "{name} {price} {details}".words().map(word => copy word)
}

fn Shop.announce(edit self, text: Str) {
  @print("APP    announces \"{text}\"")
  var message = Message(announcing)
  for word in text.words() { message.add_word(word) }
  id = @driver.say(message, :urgent)
  @scripts[id] = text.words().map(word => copy word)
}

fn Shop.press_key(edit self) {
  @print("KEY    pressed")
  @driver.silence()
}

fn Shop.event_text(self, event: Event) -> Text {
  match event {
    :spoken(id, word) => "spoken \"{@scripts[id][word]}\""
    :interrupted(id) => "interrupted message {id}"
    :resumed(id, word) => "resumed message {id} from \"{@scripts[id][word]}\""
    :moved(id, word) => "moved message {id} to word {word}"
    :finished(id) => "finished message {id}"
    :canceled(id, words) => "canceled message {id} after {words} words"
  }
}

// Runs the main loop for a while.
fn Shop.listen(edit self, time: Duration) {
  until = @now + time
  while @now < until {
    Simulation.advance(10ms)
    @now += 10ms
    @driver.poll()
    while @driver.next_event() is some(event) { @print("       {@event_text(event)}") }
  }
}

fn main() {
  // The reports are slow enough for one to be on its way when the key is pressed.
  with Chip, Simulation = SimulatedChip(report_delay: 40ms) {
    var shop = Shop { driver: Driver() }
    shop.describe("green tea", "four ninety nine", "twenty bags organic")
    shop.listen(410ms)
    shop.announce("CLOSING SOON")
    shop.listen(1270ms)
    shop.press_key()
    shop.describe("coffee", "six fifty", "ground")
    shop.listen(700ms)

    sounds = Simulation.take_heard().map(each => if each.is_cut { u8('/') } else { each.sound })
    Console.print("\nThe speaker played this, with a slash for each sound that was cut off:")
    Console.print(sounds.utf8_lossy())
  }
}
