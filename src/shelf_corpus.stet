// Lets term_finder.stet search a shelf, by its word tables and then by its text.

import io
import ./blocks { Store, Unreadable }
import ./excerpts
import ./numbers { Malformed }
import ./passage { Match }
import ./shelf { Shelf }
import ./term_finder { Corpus }
import ./terms { Pattern, Term }
import ./word_list { WordList }
import ./word_table

// A core sets `shelf` to each of its shelves in turn, so that they share the readers' buffers.
pub type ShelfCorpus {
  store: read Store,
  pub shelf: read Shelf,
  words: word_table.Reader = word_table.Reader(),
  text: excerpts.Reader = excerpts.Reader(),
}

pub fn ShelfCorpus.new(store: read Store, shelf: read Shelf) -> ShelfCorpus {
  ShelfCorpus { store, shelf }
}

pub ShelfCorpus is Corpus {
  fn load_list(edit self, word: Pattern, edit list: WordList)
      fails io.Error | Malformed | Unreadable {
    list.clear()
    for table in @shelf.tables {
      table.each_piece(word, @store, edit @words, piece => {
        list.add_piece(table.first_paragraph, piece)
      })
    }
  }

  fn mark(edit self, pattern: Pattern, edit has_word: [Bool])
      fails io.Error | Malformed | Unreadable {
    var list = WordList()
    for table in @shelf.tables {
      table.each_piece(pattern, @store, edit @words, piece => {
        list.clear()
        list.add_piece(table.first_paragraph, piece)
        list.mark(edit has_word)
      })
    }
  }

  fn first_match(edit self, term: Term, paragraph: Size) -> Match?
      fails io.Error | Malformed | Unreadable {
    @text.first_match(@store, @shelf.excerpts, term, paragraph)
  }
}
