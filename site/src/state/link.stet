// The address follows the scene, so a reload, a bookmark or a copied link brings it back.
import browser
import router
import widgets/toasts
import ../rules/scene { Scene }
import ./history
import ./setup

task warn_of_damage {
  if router.query("scene") is some(code) and Scene.read(code) is none {
    toasts.show("That link is damaged, so this is the usual table.", kind: :warning)
  }
}

task follow_scene {
  restart on history.settled

  if history.settled != Scene.opening() or router.query("scene") is not none {
    write(history.settled)
  }
}

fn write(scene: Scene) { router.replace("?scene={scene.code()}") }

pub action copy_link() {
  skip if running

  write(setup.scene)
  if await Clipboard.write(window.location.href) {
    toasts.show("Copied a link to this table and shot.", kind: :success)
  } else {
    toasts.show("The link couldn't be copied, but it's in the address bar.", kind: :warning)
  }
}
