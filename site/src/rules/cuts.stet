// What she has said about cutting a PDF's text into pages. It's saved with the texts.
import json { Json }

pub type End = head | foot

pub data Cuts { first_page: Size = 1, folios: End = :foot }
pub Cuts is Json
