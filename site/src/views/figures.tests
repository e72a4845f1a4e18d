import test_tabs { css, open_tab }
import ../helpers { chosen_path, open_circle, open_with_path }
import ../rules/bounce { Shot }
import ../rules/shapes { Shape }
import ../rules/stability { Sensitivity }

with test_tabs

test "an ellipse is never called chaotic, even along its unstable axis" {
  tab = open_circle("0", "90")
  tab.click("Ellipse")
  expect tab.texts(css(".verdict")) == ["Orderly an ellipse has no chaos"]
}

test "the verdict gives the doubling time of this very shot" {
  wall = Shape.egg.wall()
  path = Shot { position: 0.1, degrees: 70.0 }.start(wall).path(wall, 2000)
  bounces = Sensitivity.along(path).bounces_to_double().to_fixed(1)
  tab = open_tab("/?scene=egg~100~0.1~70~3")
  expect tab.texts(css(".verdict")) == ["Looks chaotic errors double in {bounces} bounces"]
}

test "a weakly unstable path can look orderly" {
  tab = open_with_path("plectrum", 4, 14)
  expect chosen_path(tab) == "Unstable length 8.334, 2.0166"
  expect tab.has_text(css(".account"), "grows by 13.74% on every lap")
  expect tab.is_visible("Looks orderly")
}
