// Steps that several of the page's tests take.
import test_tabs { BrowserTab }

// On tank 101 this is 194.84 × 0.9905, which is 192.99, less 20.05 × 1.0089, which is 20.23.
pub fn fill_in_a_load(tab: BrowserTab) {
  tab.type("Opening feet", "14")
  tab.type("Opening inches", "0")
  tab.type("Opening fraction", "¼")
  tab.type("Opening temp. °F", "80")
  tab.type("Sediment and water, %", ".4")
  tab.type("Closing feet", "1")
  tab.type("Closing inches", "6")
  tab.type("Closing fraction", "½")
  tab.type("Closing temp. °F", "41")
  tab.type("Seal removed", "48110")
  tab.type("Seal fitted", "48111")
  tab.type("Pumper", "Ada")
  tab.type("Driver", "Bo")
}
