// How each of the sitters looks.
import ../rules/character { Character }

// `width` is half the width of the shoulders, and `height` is how far they are above the cushion.
pub data Look {
  skin: Literal,
  hair: Literal,
  top: Literal,
  trim: Literal,
  legs: Literal,
  width: F64,
  height: F64,
}

pub fn look_of(who: Character) -> Look {
  match who {
    :gran => Look {
      skin: "#f0c3a4",
      hair: "#e4e0ee",
      top: "#b473b5",
      trim: "#8d5496",
      legs: "#54487e",
      width: 42,
      height: 98,
    }
    :walt => Look {
      skin: "#d99c74",
      hair: "#533428",
      top: "#e0a23c",
      trim: "#b87825",
      legs: "#3f5785",
      width: 55,
      height: 118,
    }
    :pip => Look {
      skin: "#b97a55",
      hair: "#2f2024",
      top: "#ec6252",
      trim: "#c04440",
      legs: "#5a8ed0",
      width: 33,
      height: 78,
    }
    :cat => Look {
      skin: "#fff3d9",
      hair: "#bd6428",
      top: "#ee9344",
      trim: "#dd7f35",
      legs: "#dd7f35",
      width: 22,
      height: 52,
    }
  }
}
