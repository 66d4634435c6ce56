// Which screen is showing. It's kept in the address, so that Back and a reload both work.
import router

pub live is_in_workshop = router.fragment() == "workshop"

pub fn show_workshop() {
  if not @is_in_workshop { router.push("#workshop") }
}

pub fn show_game() {
  if @is_in_workshop { router.push("/") }
}
