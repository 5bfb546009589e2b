// What the workshop hasn't taken into the draft: a change that's past a limit, or a blank name.
import ./design { Limit }

// The limit that the last change would have broken.
var refusal: Limit? = none

// The name's field may be blank on the way to another name. The draft keeps its own meanwhile.
pub var blank_name: Text? = none

pub live shown = @refusal else @blank_name.map(_ => Limit.blank_name)

pub fn set_refusal(limit: Limit?) { @refusal = limit }

// Follows a try at renaming. Any other name that's refused doesn't stay in the field.
pub fn keep_name_if_blank(name: Str) {
  @blank_name = none
  if @refusal == :blank_name { (@refusal, @blank_name) = (none, name) }
}

pub fn clear() { (@refusal, @blank_name) = (none, none) }
