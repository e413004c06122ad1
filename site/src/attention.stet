// Brings a new table to her attention, by the scroll and the focus.

// On a phone, the button that was pressed may be a screen below the new table.
pub fn show_sheet() { Window.scroll_into_view("sheet") }

// This is for a button outside the panel that goes when it's pressed. The panel catches the focus
// of its own buttons.
pub fn focus_instructions() { Window.focus("parts-panel") }
