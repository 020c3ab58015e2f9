// Where in the browser's storage the plan is kept.
import page { StorageArea }

pub const key = "plan"

// This area outlasts a crash of the browser.
pub const area = StorageArea.unsent

// Earlier versions of the page saved here, so what's here is older.
pub const earlier_area = StorageArea.local
