// Which dialog is open.
import ./rules/cases { Case }

pub type Editor = new_case | case(Case) | truck | help

pub var showing: Editor? = none

pub fn open(editor: Editor) { @showing = editor }

pub fn close() { @showing = none }
