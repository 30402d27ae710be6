{
  "deps/extra/data_table/data_table.Say.table_search: Search": "Buscar",
  "deps/extra/data_table/data_table.Say.table_filter: Filter by {column}": "Filtrar por {column}",
  "deps/extra/data_table/data_table.Say.table_filter_in_use: Filter by {column} ({count, number})": "Filtrar por {column} ({count, number})",
  "deps/extra/data_table/data_table.Say.table_yes: Yes": "Sí",
  "deps/extra/data_table/data_table.Say.table_no: No": "No",
  "deps/extra/data_table/data_table.Say.table_number: {n, number}": "{n, number}",
  "deps/extra/data_table/data_table.Say.table_reset: Reset": "Restablecer",
  "deps/extra/data_table/data_table.Say.table_columns: Columns": "Columnas",
  "deps/extra/data_table/data_table.Say.table_resize: Resize {column}": "Cambiar el ancho de {column}",
  "deps/extra/data_table/data_table.Say.table_sort: Sort by": "Ordenar por",
  "deps/extra/data_table/data_table.Say.table_unsorted: Default order": "Orden inicial",
  "deps/extra/data_table/data_table.Say.table_ascending: {column}, ascending": "{column}, ascendente",
  "deps/extra/data_table/data_table.Say.table_descending: {column}, descending": "{column}, descendente",
  "deps/extra/data_table/data_table.Say.table_sort_rank: {column}, sort {rank, number}": "{column}, orden {rank, number}",
  "deps/extra/data_table/data_table.Say.table_blank: (blank)": "(vacío)",
  "deps/extra/data_table/data_table.Say.table_loading: Loading…": "Cargando…",
  "deps/extra/data_table/data_table.Say.table_no_rows: Nothing here yet": "Todavía no hay nada",
  "deps/extra/data_table/data_table.Say.table_no_matches: No results": "Sin resultados",
  "deps/extra/data_table/data_table.Say.table_no_matches_hint: Try other words, or fewer filters.": "Prueba con otras palabras o con menos filtros.",
  "deps/extra/data_table/data_table.Say.table_clear_filters: Clear filters": "Quitar filtros",
  "deps/extra/data_table/data_table.Say.table_select_row: Select {row}": "Seleccionar {row}",
  "deps/extra/data_table/data_table.Say.table_select_page: Select all rows shown": "Seleccionar todas las filas visibles",
  "deps/extra/data_table/data_table.Say.table_select_all: Select all {total, number}": "Seleccionar las {total, number}",
  "deps/extra/data_table/data_table.Say.table_selected: {count, number} of {total, number} selected": "Seleccionadas: {count, number} de {total, number}",
  "deps/extra/data_table/data_table.Say.table_clear_selection: Clear selection": "Quitar la selección",
  "deps/extra/data_table/data_table.Say.table_showing: {first, number}–{last, number} of {total, number}": "{first, number}–{last, number} de {total, number}",
  "deps/extra/data_table/data_table.Say.table_page_size: Rows per page": "Filas por página",
  "deps/extra/data_table/pagination.Say.pagination_pages: Pages": "Páginas",
  "deps/extra/data_table/pagination.Say.pagination_page: Page {page, number}": "Página {page, number}",
  "deps/extra/data_table/pagination.Say.pagination_number: {page, number}": "{page, number}",
  "deps/extra/data_table/pagination.Say.pagination_previous: Previous page": "Página anterior",
  "deps/extra/data_table/pagination.Say.pagination_next: Next page": "Página siguiente",
  "site/src/wording.Say.app_name: Words I Know": "Words I Know",
  "site/src/wording.Say.my_texts: My texts": "Mis textos",
  "site/src/wording.Say.add_text: Add a text": "Agregar texto",
  "site/src/wording.Say.not_found: That page isn't here.": "Esa página no está aquí.",
  "site/src/wording.Say.cancel: Cancel": "Cancelar",
  "site/src/wording.Say.welcome_title: Read English, and keep every word you learn.": "Lee en inglés y guarda cada palabra que aprendas.",
  "site/src/wording.Say.welcome_text: Paste any text. Tap the words you don't know, and write what they mean. Your notes come back wherever those words do.": "Pega cualquier texto. Toca las palabras que no conoces y escribe qué significan. Tus notas vuelven cada vez que aparecen esas palabras.",
  "site/src/wording.Say.welcome_privacy: Everything stays on this device, and works without the internet.": "Todo se queda en este dispositivo y funciona sin internet.",
  "site/src/wording.Say.try_stories: Try four short stories": "Probar con cuatro lecturas",
  "site/src/wording.Say.word_count: {count, plural, one {# word} other {# words}}": "{count, plural, one {# palabra} other {# palabras}}",
  "site/src/wording.Say.delete: Delete": "Eliminar",
  "site/src/wording.Say.delete_named: Delete {title}": "Eliminar {title}",
  "site/src/wording.Say.delete_question: Delete “{title}”?": "¿Eliminar “{title}”?",
  "site/src/wording.Say.delete_detail: You will keep your words and your meanings.": "Conservarás tus palabras y tus significados.",
  "site/src/wording.Say.add_hint: A story, a song, the news, a lesson: anything in English.": "Un cuento, una canción, una noticia, una lección: lo que sea en inglés.",
  "site/src/wording.Say.title_field: Title (optional)": "Título (opcional)",
  "site/src/wording.Say.body_field: English text": "Texto en inglés",
  "site/src/wording.Say.body_placeholder: Paste it here": "Pégalo aquí",
  "site/src/wording.Say.open_file: Open a .txt file": "Abrir un .txt",
  "site/src/wording.Say.unreadable_file: That file isn't plain text. Open it, copy its words, and paste them here.": "Ese archivo no es de texto simple. Ábrelo, copia el texto y pégalo aquí.",
  "site/src/wording.Say.no_words: There are no words to read yet. Paste some English first.": "Todavía no hay palabras para leer. Primero pega algo en inglés.",
  "site/src/wording.Say.save_text: Save the text": "Guardar el texto",
  "site/src/wording.Say.close: Close": "Cerrar",
  "site/src/wording.Say.page_of: Page {number} of {count}": "Página {number} de {count}",
  "site/src/wording.Say.previous_page: Previous page": "Página anterior",
  "site/src/wording.Say.next_page: Next page": "Página siguiente",
  "site/src/wording.Say.show_meanings: Show my meanings": "Mostrar mis significados",
  "site/src/wording.Say.reading_hint: Tap each word that you don't know.": "Toca cada palabra que no conozcas.",
  "site/src/wording.Say.legend_new: It is still new": "Todavía es nueva",
  "site/src/wording.Say.legend_marked: You are learning it": "La estás aprendiendo",
  "site/src/wording.Say.legend_known: You know it": "Ya la sabes",
  "site/src/wording.Say.standing_new: New": "Nueva",
  "site/src/wording.Say.standing_marked: Learning": "Aprendiendo",
  "site/src/wording.Say.standing_known: Known": "Conocida",
  "site/src/wording.Say.my_meaning: My meaning": "Mi significado",
  "site/src/wording.Say.meaning_placeholder: In your own words": "Con tus propias palabras",
  "site/src/wording.Say.i_know_it: I know it": "Ya la sé",
  "site/src/wording.Say.still_learning: I'm learning it": "La estoy aprendiendo",
  "site/src/wording.Say.remove_mark: Remove the mark": "Quitar la marca",
  "site/src/wording.Say.finish_page: Finish this page": "Terminar esta página",
  "site/src/wording.Say.finish_detail: {count, plural, =0 {There are no new words here.} one {# new word is not marked. It will count as known.} other {# new words are not marked. They will count as known.}}": "{count, plural, =0 {Aquí no hay palabras nuevas.} one {Hay # palabra nueva sin marcar. Contará como conocida.} other {Hay # palabras nuevas sin marcar. Contarán como conocidas.}}",
  "site/src/wording.Say.page_finished: Page finished": "Página terminada",
  "site/src/wording.Say.text_finished: You finished this text!": "¡Terminaste este texto!",
  "site/src/wording.Say.words_gained: {count, plural, =0 {No new words this time.} one {You know # more word.} other {You know # more words.}}": "{count, plural, =0 {Esta vez no hubo palabras nuevas.} one {Sabes # palabra más.} other {Sabes # palabras más.}}",
  "site/src/wording.Say.undo: Undo": "Deshacer",
  "site/src/wording.Say.go_to_page: Go to page {number}": "Ir a la página {number}",
  "site/src/wording.Say.choose_next: Choose the next text": "Elegir el siguiente texto",
  "site/src/wording.Say.link_words: Link it with other words": "Unir con otras palabras",
  "site/src/wording.Say.linking_hint: Tap the other words of the phrase. They can be apart, but in the same sentence.": "Toca las otras palabras de la frase. Pueden estar separadas, pero en la misma oración.",
  "site/src/wording.Say.save_phrase: Mark this phrase": "Marcar esta frase",
  "site/src/wording.Say.remove_phrase: Remove the phrase": "Quitar la frase",
  "site/src/wording.Say.can_separate: Other words can come between": "Puede llevar palabras en medio",
  "site/src/wording.Say.phrase_stays_marked: It stays marked until you say that you know it.": "Seguirá marcada hasta que digas que ya la sabes.",
  "site/src/wording.Say.at_this_place: Words and phrases here": "Palabras y frases en este lugar",
  "site/src/wording.Say.legend_phrase: A phrase that you linked": "Una frase que uniste",
  "site/src/wording.Say.remove_question: Remove “{name}” and its meaning?": "¿Quitar “{name}” y su significado?",
  "site/src/wording.Say.forms: Forms of this word": "Formas de esta palabra",
  "site/src/wording.Say.not_same_word: Not the same word?": "¿No son la misma palabra?",
  "site/src/wording.Say.tick_forms: Tick the forms that are a different word.": "Elige las formas que son otra palabra.",
  "site/src/wording.Say.separate: Separate": "Separar",
  "site/src/wording.Say.separate_question: Separate “{some}” from “{others}”?": "¿Separar “{some}” de “{others}”?",
  "site/src/wording.Say.separate_detail: They will never be grouped again. A mark or a meaning stays with the form that you put it on.": "Nunca volverán a agruparse. Cada marca y cada significado se queda con la forma en la que lo pusiste.",
  "site/src/wording.Say.where_it_appears: In my texts": "En mis textos",
  "site/src/wording.Say.where_it_returns: Where it comes back": "Dónde vuelve a aparecer",
  "site/src/wording.Say.example_source: {title}, page {number}": "{title}, página {number}",
  "site/src/wording.Say.same_word_as: Same word as…": "La misma palabra que…",
  "site/src/wording.Say.other_word: The other word": "La otra palabra",
  "site/src/wording.Say.join: Join": "Juntar",
  "site/src/wording.Say.join_question: Join “{some}” with “{others}”?": "¿Juntar “{some}” con “{others}”?",
  "site/src/wording.Say.join_detail: They will be one word in all your texts. You will keep your marks and your meanings.": "Serán una sola palabra en todos tus textos. Conservarás tus marcas y tus significados.",
  "site/src/wording.Say.typed_nothing: Type the other word first.": "Primero escribe la otra palabra.",
  "site/src/wording.Say.typed_no_word: That is not a word. Use letters, and no numbers.": "Eso no es una palabra. Usa letras, sin números.",
  "site/src/wording.Say.typed_several: Type just one word.": "Escribe una sola palabra.",
  "site/src/wording.Say.already_same: “{form}” is already a form of this word.": "“{form}” ya es una forma de esta palabra.",
  "site/src/wording.Say.stay_separated: You separated “{form}” from “{other}”, so these can't be joined.": "Separaste “{form}” de “{other}”, así que no se pueden juntar.",
  "site/src/wording.Say.keep_reading: Keep reading": "Sigue leyendo",
  "site/src/wording.Say.read_next: Read next": "Para leer ahora",
  "site/src/wording.Say.read_next_hint: The texts where you know the most come first.": "Primero van los textos de los que más sabes.",
  "site/src/wording.Say.finished_texts: Finished": "Terminados",
  "site/src/wording.Say.all_read: You have started every text. Add another one!": "Ya empezaste todos tus textos. ¡Agrega otro!",
  "site/src/wording.Say.level_easy: Easy for you": "Fácil para ti",
  "site/src/wording.Say.level_within_reach: Within reach": "A tu alcance",
  "site/src/wording.Say.level_stretch: A challenge": "Un reto",
  "site/src/wording.Say.level_hard: Many new words": "Muchas palabras nuevas",
  "site/src/wording.Say.you_know: You know {percent}% of the words to read": "Sabes el {percent}% de las palabras por leer",
  "site/src/wording.Say.pages_left: {count, plural, one {# page left} other {# pages left}}": "{count, plural, one {falta # página} other {faltan # páginas}}",
  "site/src/wording.Say.learn_to_reach: Learn these to reach {percent}%:": "Aprende estas para llegar al {percent}%:",
  "site/src/wording.Say.helpful_words: Words that would help most": "Las que más te ayudarían",
  "site/src/wording.Say.helpful_hint: They come up most often in what you have not read yet. Tap ✓ if you know one.": "Son las palabras que más aparecen en lo que te falta leer. Toca ✓ si ya sabes alguna.",
  "site/src/wording.Say.no_helpful_words: No new words are waiting for you. Add another text!": "No te espera ninguna palabra nueva. ¡Agrega otro texto!",
  "site/src/wording.Say.times: {count, plural, one {once} other {# times}}": "{count, plural, one {una vez} other {# veces}}",
  "site/src/wording.Say.i_know_named: I know “{name}”": "Ya sé “{name}”",
  "site/src/wording.Say.now_known: “{name}” is now known.": "“{name}” ya cuenta como conocida.",
  "site/src/wording.Say.known_total: {count, plural, one {word you know} other {words you know}}": "{count, plural, one {palabra que sabes} other {palabras que sabes}}",
  "site/src/wording.Say.marked_total: you are learning": "estás aprendiendo",
  "site/src/wording.Say.my_words: My words": "Mis palabras",
  "site/src/wording.Say.my_words_hint: Everything that you have marked or learned. Tap one to open it.": "Todo lo que marcaste o aprendiste. Toca una para abrirla.",
  "site/src/wording.Say.word_column: Word": "Palabra",
  "site/src/wording.Say.standing_column: Status": "Estado",
  "site/src/wording.Say.no_words_yet: No words yet. Open a text, and tap a word that you don't know.": "Todavía no hay palabras. Abre un texto y toca una que no conozcas.",
  "site/src/wording.Say.backup_title: Keep a copy": "Guarda una copia",
  "site/src/wording.Say.backup_hint: Your texts and words are only in this browser. Save them in a file to keep them safe, or to take them to another phone. Opening a copy adds what is missing here, and erases nothing.": "Tus textos y tus palabras están solo en este navegador. Guárdalos en un archivo para no perderlos o para llevarlos a otro celular. Abrir una copia agrega lo que falta aquí y no borra nada.",
  "site/src/wording.Say.is_kept: This browser has agreed to keep your texts and words.": "Este navegador aceptó conservar tus textos y tus palabras.",
  "site/src/wording.Say.may_be_erased: This browser may erase your texts and words, so you should save a copy.": "Este navegador podría borrar tus textos y tus palabras, así que guarda una copia.",
  "site/src/wording.Say.save_backup: Save a copy": "Guardar una copia",
  "site/src/wording.Say.open_backup: Open a copy": "Abrir una copia",
  "site/src/wording.Say.backup_restored: The copy was added.": "Se agregó la copia.",
  "site/src/wording.Say.not_a_backup: That file is not a copy from this page. Nothing was changed.": "Ese archivo no es una copia de esta página. No se cambió nada.",
  "site/src/wording.Say.unreadable_notebook: Your saved words could not be read. If you have a copy, open it in My words.": "No se pudieron leer tus palabras guardadas. Si tienes una copia, ábrela en Mis palabras.",
  "site/src/wording.Say.step_mark: Mark": "Marca",
  "site/src/wording.Say.step_mark_text: Tap a word, or link the pieces of a phrase, and write your own meaning.": "Toca una palabra, o une las partes de una frase, y escribe tu propio significado.",
  "site/src/wording.Say.step_return: Meet it again": "Vuelve a encontrarla",
  "site/src/wording.Say.step_return_text: Your note shows in every text, and on every regular form: walk, walks, walked.": "Tu nota aparece en todos los textos y en cada forma regular: walk, walks, walked.",
  "site/src/wording.Say.step_next: Choose well": "Elige bien",
  "site/src/wording.Say.step_next_text: Finish a page, and its unmarked words count as known. Then see which text is within reach.": "Al terminar una página, las palabras sin marcar cuentan como conocidas. Luego mira qué texto está a tu alcance.",
  "site/src/wording.Say.practice: Practice": "Practicar",
  "site/src/wording.Say.due_count: {count, plural, =0 {Nothing is due today} one {# is due today} other {# are due today}}": "{count, plural, =0 {Hoy no toca ninguna} one {Hoy toca #} other {Hoy tocan #}}",
  "site/src/wording.Say.practice_hint: You will see each word or phrase without your meaning. Try to remember it, and then look.": "Verás cada palabra o frase sin tu significado. Intenta recordarlo y luego míralo.",
  "site/src/wording.Say.nothing_to_practice: There is nothing to practice": "No hay nada para practicar",
  "site/src/wording.Say.how_to_get_practice: Mark a word or a phrase in a text, and write its meaning. Then it will come here.": "Marca una palabra o una frase en un texto y escribe su significado. Así aparecerá aquí.",
  "site/src/wording.Say.next_practice: Next practice: {day}": "Próxima práctica: {day}",
  "site/src/wording.Say.due_now: now": "ahora",
  "site/src/wording.Say.due_tomorrow: tomorrow": "mañana",
  "site/src/wording.Say.left_out: {count, plural, one {# is left out, because it has no meaning.} other {# are left out, because they have no meaning.}}": "{count, plural, one {# queda fuera porque no tiene significado.} other {# quedan fuera porque no tienen significado.}}",
  "site/src/wording.Say.write_meanings: {count, plural, one {Write its meaning} other {Write their meanings}}": "{count, plural, one {Escribir su significado} other {Escribir sus significados}}",
  "site/src/wording.Say.only_unexplained: You are learning these, but they have no meaning. Tap one to write it.": "Estás aprendiendo estas, pero no tienen significado. Toca una para escribirlo.",
  "site/src/wording.Say.all_explained: Everything that you are learning has a meaning.": "Todo lo que estás aprendiendo tiene significado.",
  "site/src/wording.Say.show_all_words: Show all my words": "Ver todas mis palabras",
  "site/src/wording.Say.start_round: Start": "Empezar",
  "site/src/wording.Say.another_round: Another round": "Otra ronda",
  "site/src/wording.Say.stop_round: Stop": "Parar",
  "site/src/wording.Say.questions_left: {count, plural, one {# left} other {# left}}": "{count, plural, one {Queda #} other {Quedan #}}",
  "site/src/wording.Say.show_meaning: Show my meaning": "Mostrar mi significado",
  "site/src/wording.Say.remembered: I remembered": "La recordé",
  "site/src/wording.Say.not_yet: Not yet": "Todavía no",
  "site/src/wording.Say.round_result: You remembered {count, number} of {total, number} the first time.": "Recordaste {count, number} de {total, number} a la primera.",
  "site/src/wording.Say.keep_practicing: Keep practicing": "Seguir practicando",
  "site/src/wording.Say.times_in_a_row: {count, plural, one {You remembered it once.} other {You remembered it # times in a row.}} Do you know it now?": "{count, plural, one {La recordaste una vez.} other {La recordaste # veces seguidas.}} ¿Ya la sabes?",
  "document: Words I Know": "Words I Know",
  "text: This page changed before you could answer “{text}”": "La página cambió antes de que respondieras “{text}”",
  "text: Your changes couldn't be saved on this device.": "No se pudieron guardar tus cambios en este dispositivo.",
  "text: There's nothing at this address.": "No hay nada en esta dirección.",
  "text: A change wasn't kept, because its item has been closed, replaced or removed.": "No se guardó un cambio porque su elemento se cerró, se reemplazó o se eliminó.",
  "text: This page couldn't be brought up to date. It will keep trying.": "No se pudo actualizar la página. Lo seguirá intentando.",
  "text: Dismiss": "Descartar",
  "text: This isn't valid.": "Esto no es válido.",
  "text: This page has changed, and your text may not have been saved. You had typed: “{text}”": "La página cambió y puede que tu texto no se haya guardado. Habías escrito: “{text}”",
  "text: That changed just as you pressed it, so nothing was done. Please check it and press again.": "Eso cambió justo cuando lo tocaste, así que no se hizo nada. Revísalo y vuelve a tocar.",
  "text: Something went wrong.": "Algo salió mal.",
  "text: The server can't be reached. Please try again.": "No hay conexión con el servidor. Inténtalo de nuevo.",
  "text: This page did not load fully.": "La página no se cargó por completo.",
  "text: Reload": "Recargar",
  "text: (what you haven't saved will be lost)": "(se perderá lo que no hayas guardado)",
  "text: Cancel": "Cancelar",
  "text: OK": "Aceptar",
  "text: Notifications": "Avisos",
  "text: This browser is too old for this page, so parts of it may not work.": "Este navegador es muy antiguo para esta página, y puede que algunas partes no funcionen."
}
