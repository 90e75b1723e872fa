// An answer that an old file fills in, until it's hers.

pub type Origin =
  // The page or an old file put it there, and the next old file replaces it.
  | filled_in
  // She typed it in place of this text. It stays hers even if she empties the field.
  | typed_over(Text)
  // She typed in an empty field, or has typed just what was filled in. Emptying it gives it back.
  | typed
  // A comparison filled it in, and she may have typed over it since.
  | compared

pub data Fillable { text: Text = "", origin: Origin = :filled_in }

pub spec fn is_hers(answer: Fillable) -> Bool {
  answer.origin is :typed_over(_) | :typed | :compared
}

pub fn Fillable.fill(edit self, fresh: Str) {
  if @origin == :filled_in { @text = fresh }
}

pub fn Fillable.type_in(edit self, text: Str) {
  claim @text == text and (text == "" or is_hers(self))
  claim if (old @origin) == :compared { @origin == :compared }

  if @origin != :compared {
    replaced = @as_filled_in()
    @origin = if replaced != "" and replaced != text {
      :typed_over(replaced)
    } else if text != "" {
      :typed
    } else {
      :filled_in
    }
  }

  @text = text
}

// What the page or an old file put there, as far as that's still known.
pub fn Fillable.as_filled_in(self) -> Text {
  match @origin {
    :filled_in => @text
    :typed_over(replaced) => replaced
    :typed | :compared => ""
  }
}
