pub fn disguise(edit app: App, answer: Size) { shift.disguise(edit app.shift, answer) }
