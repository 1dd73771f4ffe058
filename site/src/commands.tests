// A test's tab only has a US keyboard, so these make their own key events. test/keyboards.mjs plays
// a game with such keys.

// `letters` is what's typed in each of these places, and `digits` in those of 1 to 9 and 0.
// `homes` has the places that should act as Q, E, Z, Y, R and H, with a dash for nowhere.
// `also_q` is a second place that should act as Q.
const places = "Q W E R T Y U I O P A S D F G H J K L Z X C V B N M"
const us_digits = "1 2 3 4 5 6 7 8 9 0"

type Keyboard { letters: Text, homes: Text = "QEZYRH", also_q: Text = "", digits: Text = us_digits }

const keyboards: List<Keyboard> = [
  Keyboard { letters: "q w e r t y u i o p a s d f g h j k l z x c v b n m" },
  Keyboard { letters: "й ц у к е н г ш щ з ф ы в а п р о л д я ч с м и т ь" },
  Keyboard { letters: "Й Ц У К Е Н Г Ш Щ З Ф Ы В А П Р О Л Д Я Ч С М И Т Ь" },  // With Caps Lock.
  Keyboard { letters: "; ς ε ρ τ υ θ ι ο π α σ δ φ γ η ξ κ λ ζ χ ψ ω β ν μ" },
  Keyboard { letters: "/ ' ק ר א ט ו ן ם פ ש ד ג כ ע י ח ל ך ז ס ב ה נ מ צ" },
  Keyboard { letters: "ض ص ث ق ف غ ع ه خ ح ش س ي ب ل ا ت ن م ئ ء ؤ ر لا ى ة" },
  // Thai has vowel and tone marks among its letters.
  Keyboard {
    letters: "ๆ ไ ำ พ ะ \u{e31} \u{e35} ร น ย ฟ ห ก ด เ \u{e49} \u{e48} า ส ผ ป แ อ \u{e34} \u{e37} ท",
    digits: "ๅ / - ภ ถ \u{e38} \u{e36} ค ต จ",
  },
  // French, German, Turkish F, Bépo and Dvorak.
  Keyboard {
    letters: "a z e r t y u i o p q s d f g h j k l w x c v b n ,",
    homes: "AEWYRH",
    digits: `& é " ' ( - è _ ç à`,
  },
  Keyboard { letters: "q w e r t z u i o p a s d f g h j k l y x c v b n m", homes: "QEYZRH" },
  Keyboard { letters: "f g ğ ı o d r n h p u i e a ü t k m l j ö v c ç z s", homes: "-DN-UO" },
  Keyboard { letters: "b é p o è Dead v d l j a u i e , c t s r à y x . k ' q", homes: "MF-XL-" },
  Keyboard {
    letters: "' , . p y f g c r l a o e u i d h t n ; q j k x b m",
    homes: "XD-TOJ",
    also_q: "Q",
  },
]

test "every letter key of each keyboard gives just its own order, also with Ctrl" {
  keyboard = each(keyboards)
  orders: List<Order> = [
    :twist(:counterclockwise), :twist(:clockwise), :undo, :redo, :start_over, :hint,
  ]
  for at, key in keyboard.letters.words().list() {
    place = places.words().list()[at]
    home = if place == keyboard.also_q { some(0) } else { keyboard.homes.bytes.find(place[0]) }
    order = home.map(found => orders[found])
    event = KeyEvent { key, code: "Key{place}" }
    expect order_for(event) == order
    expect order_for(KeyEvent { ..event, alt: true }) is none

    (back, forth) = if order == :undo { (order, some(Order.redo)) } else { (none, none) }
    expect order_for(KeyEvent { ..event, ctrl: true }) == back
    expect order_for(KeyEvent { ..event, meta: true }) == back
    expect order_for(KeyEvent { ..event, ctrl: true, shift: true }) == forth
  }
}

test "the top row's 1 to 9 work the hooks, whatever they type, and leave Ctrl to the browser" {
  keyboard = each(keyboards)
  for at, key in keyboard.digits.words().list() {
    event = KeyEvent { key, code: "Digit{(at + 1) % 10}" }
    order = if at < 9 { some(Order.hook(at)) } else { none }
    expect order_for(event) == order
    expect order_for(KeyEvent { ..event, shift: true }) == order
    expect order_for(KeyEvent { ..event, ctrl: true }) is none
  }
}

test "the number pad, and a keyboard that gives no places, go by what's typed" {
  expect order_for(KeyEvent { key: "2", code: "Numpad2" }) == :hook(1)
  expect order_for(KeyEvent { key: "ArrowDown", code: "Numpad2" }) == :scuttle(:down)
  expect order_for(KeyEvent { key: "z" }) == :undo
  expect order_for(KeyEvent { key: "я" }) is none
}
