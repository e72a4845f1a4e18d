// The address follows the scene, so a reload, a bookmark or a copied link brings it back.
import browser
import router
import widgets/toasts
import ../rules/scene { Scene }
import ./setup

// Browsers refuse to change the address more than about three times a second for long.
const pause_between_writes = 400ms

// The scene that the address opens. A plain or a damaged address is left alone until that changes.
var linked = setup.scene

task warn_of_damage {
  if router.query("scene") is some(code) and Scene.read(code) is none {
    toasts.show("That link is damaged, so this is the usual table.", kind: :warning)
  }
}

task follow_scene {
  loop {
    await until setup.scene != @linked
    write()
    await sleep(pause_between_writes)
  }
}

fn write() {
  @linked = setup.scene
  router.replace("?scene={@linked.code()}")
}

pub action copy_link() {
  skip if running

  write()
  if await Clipboard.write(window.location.href) {
    toasts.show("Copied a link to this table and shot.", kind: :success)
  } else {
    toasts.show("The link couldn't be copied, but it's in the address bar.", kind: :warning)
  }
}
