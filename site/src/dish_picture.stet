// A picture for each dish, guessed from its name, which helps those who can't read yet.
import unicode

// The first row that has a word of the name wins, so "Paneer paratha" is a bread.
table Picture | emoji: Str | words: Str {
  sandwich    | "🥪"       | "sandwich toast bread"
  roll        | "🌯"       | "frankie roll wrap dosa"
  bun         | "🍔"       | "pav dabeli burger"
  flatbread   | "🫓"       | "paratha thepla roti chapati poli puri bhakri thalipeeth chilla uttapam"
  noodles     | "🍜"       | "noodles maggi pasta sevai"
  egg         | "🍳"       | "egg omelette anda"
  fish        | "🐟"       | "fish bombil surmai pomfret"
  chicken     | "🍗"       | "chicken"
  curry       | "🍛"       | "rajma chole dal curry kadhi varan sambar"
  lemon       | "🍋"       | "lemon"
  rice        | "🍚"       | "rice pulao biryani bhaat khichdi"
  steamed     | "🥟"       | "idli dhokla momos appe"
  potato      | "🥔"       | "aloo batata"
  greens      | "🥗"       | "salad sprouts usal bhindi palak koshimbir"
  pan         | "🥘"       | "poha pohe upma sheera"
}

fn emoji_for(name: Str) -> Text {
  words = unicode.lower(name).words().list().map(word => Text(word))
  found = Picture.all.first_where(picture => picture.words.words().list().any(it => words.has(it)))
  found?.emoji else "🍲"
}

expect emoji_for("Aloo Paratha") == "🫓" and emoji_for("Undhiyu") == "🍲"

pub view DishPicture(name: Str) {
  <span class="dish-picture" aria-hidden="true">{emoji_for(name)}</span>
}
