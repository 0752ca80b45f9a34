// Plays a round with a substitute in the built program, and finds its score again after a restart.
import ./driver

fn main() {
  var first = driver.start()
  first.press("aAna\rBeto\rCaridad\rDani\rIván\r\r", "5 of 5 here")
  first.press("2", "Iván")
  first.press("gs\r\r", "Iván sits in for Ana at table 1.")
  first.press("\r150\r87\r", "1 of 1 scored")
  first.quit()

  var second = driver.start()
  second.press("4", "+63.0")
  second.quit()
}
