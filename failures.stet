// The ways that a call can fail, and their messages. Another language can't be given a failure
// that's declared in a private module, even through an alias, so they're all part of the public
// one.

part of beehive

pub type SetupError = bad_window(Int) | bad_error(F64) | too_precise

SetupError is Shown {
  fn text(self) -> Text {
    match self {
      :bad_window(window) => "the window has to be at least 1 tick, but it's {window}"
      :bad_error(error) =>
        "the error has to be at least 0 and below 1 (0.05 is 5%), but it's {error}"
      :too_precise => "such a small error needs 2^32 or more buckets of one size"
    }
  }
}

pub data BadSpan { span: Int, window: Int }

BadSpan is Shown {
  fn text(self) -> Text {
    "a span has to be from 0 to {@window} ticks, but it's {@span}"
  }
}

pub data BadSkip { ticks: Int }

BadSkip is Shown {
  fn text(self) -> Text { "a skip has to be at least 0 ticks, but it's {@ticks}" }
}

pub data ShortBuffer { size: Int, needed: Int }

ShortBuffer is Shown {
  fn text(self) -> Text { "a save needs {@needed} bytes, but the buffer has {@size}" }
}

// Why some bytes aren't a sound save.
pub type BadSave = blank | cut_short | damaged | unknown_version(Int) | impossible

BadSave is Shown {
  fn text(self) -> Text {
    match self {
      :blank => "there's no save, since the bytes are blank"
      :cut_short => "the save is cut short"
      :damaged => "the bytes are damaged, or aren't a save"
      :unknown_version(found) =>
        "the save has version {found}, but only version {saves.version} is known"
      :impossible => "the save has the right check values, but no counter could have written it"
    }
  }
}

// These are the save's settings, and not the counter's.
pub data OtherSettings { window: Int, one_in: Int }

OtherSettings is Shown {
  fn text(self) -> Text {
    "the save is for other settings: a window of {@window} ticks, and an error of 1 in {@one_in}"
  }
}

pub data EarlierClock { saved: Int, present: Int }

EarlierClock is Shown {
  fn text(self) -> Text {
    "the clock reads {@present}, which is before the save's reading of {@saved}"
  }
}
