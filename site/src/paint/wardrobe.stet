// What everyone is wearing.
import ../rules/guest { Kind }
import ../rules/speeches { Speech }
import ./brush { cream, gold, green, ink, pink }
import ./figure { Hair, Look, Outfit }

const pale = "#f8d0b4"
const tan = "#dfa377"
const brown = "#b57850"
const dark = "#8d5a3c"

fn look(
  outfit: Outfit,
  cloth: Str,
  trim: Str,
  skin: Str,
  hair: Hair,
  hair_color: Str,
  girth: F64 = 19.0,
) -> Look {
  Look { outfit, cloth, trim, skin, hair, hair_color, girth }
}

pub const bride: Look = look(:gown, "#fffaf4", gold, brown, :veil, "#21131c", girth: 16.0)
pub const groom: Look = look(:suit, "#c3c9de", pink, pale, :short, "#8a4b2a")

pub const band: List<Look> = [
  look(:suit, "#8c2748", gold, pale, :curls, "#a8552f", girth: 23.0),
  look(:gown, "#8c2748", gold, brown, :bun, "#3a2a36"),
]

// The aunts all wear pink or lilac, so that they read as one flock.
const aunts: List<Look> = [
  look(:dress, "#ff86bd", cream, pale, :hat, "#d9d4e8", girth: 21.0),
  look(:dress, "#c895ff", gold, brown, :hat, "#3a2a36", girth: 21.0),
  look(:dress, "#ff9d9d", cream, dark, :hat, "#cfc8d6", girth: 21.0),
  look(:dress, "#ee77e6", gold, tan, :hat, "#a8552f", girth: 21.0),
]

const children: List<Look> = [
  look(:dress, "#ffe45e", pink, brown, :bun, "#21131c"),
  look(:suit, "#6fd2ff", pink, pale, :quiff, "#e8822f"),
  look(:dress, "#a5f57a", cream, dark, :curls, "#21131c"),
]

// `index` is the guest's place in the crowd, which tells apart those of one kind.
pub fn of_guest(kind: Kind, index: Int) -> Look {
  match kind {
    :aunt => aunts[index % aunts.size]
    :child => children[index % children.size]
    :uncle => look(:suit, "#d99a3d", "#b3263f", "#f5b79f", :bald, "#cfc8d6", girth: 31.0)
    :waiter => look(:suit, "#f1ecf7", ink, tan, :short, ink, girth: 16.0)
    :teenager => look(:suit, "#23203a", green, pale, :long, "#36b9c9", girth: 16.0)
    :granny => look(:dress, "#8fd8cf", cream, tan, :bun, "#f2eefa")
    :vicar => look(:gown, "#1d1930", "#a56bff", "#f7b1a4", :bald, "#e8e2ee", girth: 18.0)
  }
}

pub fn of_speaker(speech: Speech) -> Look {
  match speech {
    :best_man | :encore => look(:suit, "#3d86f5", gold, pale, :quiff, "#f2c14e")
    :father => look(:suit, "#4f9d6c", gold, brown, :bald, "#e8e2ee", girth: 24.0)
    :maid => look(:gown, "#ff9a4d", cream, tan, :long, "#8f2d24", girth: 16.0)
    :boss => look(:suit, "#59648f", "#ff4646", dark, :short, "#bdb8c9", girth: 22.0)
  }
}
