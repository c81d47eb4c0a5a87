// Why a request was refused. README.md explains each case.
pub type Refusal =
  | bad_request
  | bad_token
  | unknown_collar
  | unknown_pasture
  | collar_in_use
  | pasture_in_use
  | name_in_use
  | herd_full
  | pastures_full
  | in_future
  | too_old
  | too_soon
  | try_again  // The change may or may not have been saved. Every request is safe to repeat.

pub fn Refusal.reply(self) -> Text { "ERR {@name}" }
