// The editor's state, and what the clerk can do to it. This module knows nothing about the screen.

pub type App { pub readonly sections: List<Text> = [], pub typed: Text = "" }

pub fn App.new() -> App { App {} }

pub fn App.add_section(edit self) { @sections.push(replace(edit @typed, "")) }
