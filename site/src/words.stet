// How weights, times and places are written on every screen.
import locale
import ../../share/linen { Kilos }

pub fn figure(weight: Kilos) -> Text { locale.number(weight, decimals: 1) }
pub fn kilos(weight: Kilos) -> Text { "{figure(weight)} kg" }
