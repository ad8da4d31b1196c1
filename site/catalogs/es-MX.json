{
  "deps/extra/data_table/data_table.Say.table_ascending: {column}, ascending": "{column}, ascendente",
  "deps/extra/data_table/data_table.Say.table_blank: (blank)": "(en blanco)",
  "deps/extra/data_table/data_table.Say.table_clear_filters: Clear filters": "Quitar filtros",
  "deps/extra/data_table/data_table.Say.table_clear_selection: Clear selection": "Quitar la selección",
  "deps/extra/data_table/data_table.Say.table_columns: Columns": "Columnas",
  "deps/extra/data_table/data_table.Say.table_descending: {column}, descending": "{column}, descendente",
  "deps/extra/data_table/data_table.Say.table_filter: Filter by {column}": "Filtrar por {column}",
  "deps/extra/data_table/data_table.Say.table_filter_in_use: Filter by {column} ({count, number})": "Filtrar por {column} ({count, number})",
  "deps/extra/data_table/data_table.Say.table_loading: Loading…": "Cargando…",
  "deps/extra/data_table/data_table.Say.table_no: No": "No",
  "deps/extra/data_table/data_table.Say.table_no_matches: No results": "Sin resultados",
  "deps/extra/data_table/data_table.Say.table_no_matches_hint: Try other words, or fewer filters.": "Prueba con otras palabras o con menos filtros.",
  "deps/extra/data_table/data_table.Say.table_no_rows: Nothing here yet": "Aún no hay nada",
  "deps/extra/data_table/data_table.Say.table_number: {n, number}": "{n, number}",
  "deps/extra/data_table/data_table.Say.table_page_size: Rows per page": "Filas por página",
  "deps/extra/data_table/data_table.Say.table_reset: Reset": "Restablecer",
  "deps/extra/data_table/data_table.Say.table_resize: Resize {column}": "Cambiar el ancho de {column}",
  "deps/extra/data_table/data_table.Say.table_search: Search": "Buscar",
  "deps/extra/data_table/data_table.Say.table_select_all: Select all {total, number}": "Seleccionar las {total, number}",
  "deps/extra/data_table/data_table.Say.table_select_page: Select all rows shown": "Seleccionar las filas visibles",
  "deps/extra/data_table/data_table.Say.table_select_row: Select {row}": "Seleccionar {row}",
  "deps/extra/data_table/data_table.Say.table_selected: {count, number} of {total, number} selected": "{count, number} de {total, number} seleccionadas",
  "deps/extra/data_table/data_table.Say.table_showing: {first, number}–{last, number} of {total, number}": "{first, number}–{last, number} de {total, number}",
  "deps/extra/data_table/data_table.Say.table_sort: Sort by": "Ordenar por",
  "deps/extra/data_table/data_table.Say.table_sort_rank: {column}, sort {rank, number}": "{column}, orden {rank, number}",
  "deps/extra/data_table/data_table.Say.table_unsorted: Default order": "Orden original",
  "deps/extra/data_table/data_table.Say.table_yes: Yes": "Sí",
  "deps/extra/data_table/pagination.Say.pagination_next: Next page": "Página siguiente",
  "deps/extra/data_table/pagination.Say.pagination_number: {page, number}": "{page, number}",
  "deps/extra/data_table/pagination.Say.pagination_page: Page {page, number}": "Página {page, number}",
  "deps/extra/data_table/pagination.Say.pagination_pages: Pages": "Páginas",
  "deps/extra/data_table/pagination.Say.pagination_previous: Previous page": "Página anterior",
  "deps/extra/sortable/sortable.Say.sortable_canceled: Canceled. {row} is back at {at} of {count} in {list}.": "Cancelado. {row} vuelve al lugar {at} de {count} en {list}.",
  "deps/extra/sortable/sortable.Say.sortable_dropped: Dropped {row}, {at} of {count} in {list}.": "Soltaste {row}, {at} de {count} en {list}.",
  "deps/extra/sortable/sortable.Say.sortable_gone: {row} is no longer in {list}.": "{row} ya no está en {list}.",
  "deps/extra/sortable/sortable.Say.sortable_handle: Move {row}": "Mover {row}",
  "deps/extra/sortable/sortable.Say.sortable_lifted: Picked up {row}, {at} of {count} in {list}. The arrow keys move it, Space drops it, and Escape cancels.": "Tomaste {row}, {at} de {count} en {list}. Mueve con las flechas, suelta con Espacio o cancela con Escape.",
  "deps/extra/sortable/sortable.Say.sortable_moved: {row} is {at} of {count} in {list}.": "{row} es {at} de {count} en {list}.",
  "document: ¡Gracias, padrinos!": "¡Gracias, padrinos!",
  "site/src/app.Say.ask_to_leave: Erase the sample, and any changes that you made to it?": "¿Borrar el ejemplo y los cambios que le hayas hecho?",
  "site/src/app.Say.erase_sample: Erase the sample": "Borrar el ejemplo",
  "site/src/app.Say.leave_sample: Start my own": "Empezar el mío",
  "site/src/app.Say.sample: This is a made-up dance, and its clock follows the program.": "Este baile es de ejemplo, y su reloj sigue el programa.",
  "site/src/app.Say.unreadable: The dance that was saved here can't be read. If you have a copy, open it from the menu.": "No se puede leer el baile guardado aquí. Si tienes una copia, ábrela desde el menú.",
  "site/src/views/act_editor.Say.cancel: Cancel": "Cancelar",
  "site/src/views/act_editor.Say.change: Edit {act}": "Editar {act}",
  "site/src/views/act_editor.Say.changed_elsewhere: Nothing was saved, because another tab has changed this act. Cancel, and look again.": "No se guardó nada, porque este número cambió en otra pestaña. Cancela y vuelve a revisarlo.",
  "site/src/views/act_editor.Say.save: Save act": "Guardar número",
  "site/src/views/act_form.Say.breaks: Breaks": "Descansos",
  "site/src/views/act_form.Say.english: Act in English": "Número en inglés",
  "site/src/views/act_form.Say.minutes: Minutes": "Minutos",
  "site/src/views/act_form.Say.not_a_count: An act has from 0 to {most} breaks.": "Un número tiene de 0 a {most} descansos.",
  "site/src/views/act_form.Say.spanish: Act in Spanish": "Número en español",
  "site/src/views/act_form.Say.too_short: Breaks cut an act into equal parts of at least {part} minutes. With {breaks, plural, one {# break} other {# breaks}}, it needs {needed} minutes or more.": "Los descansos dividen un número en partes iguales de al menos {part} minutos. Con {breaks, plural, one {# descanso} other {# descansos}}, debe durar {needed} minutos o más.",
  "site/src/views/backup_dialog.Say.ask_to_replace: Replace the dance on this device with the one in the file?": "¿Reemplazar el baile de este dispositivo por el del archivo?",
  "site/src/views/backup_dialog.Say.close: Close": "Cerrar",
  "site/src/views/backup_dialog.Say.confirm_replace: Replace it": "Reemplazarlo",
  "site/src/views/backup_dialog.Say.download: Download a copy": "Descargar una copia",
  "site/src/views/backup_dialog.Say.heading: Back up, or move to another device": "Respaldar o pasar a otro dispositivo",
  "site/src/views/backup_dialog.Say.lead: The dance is kept only in this browser. To take it elsewhere, download a copy and open it there.": "El baile solo se guarda en este navegador. Para llevarlo a otro lado, descarga una copia y ábrela allá.",
  "site/src/views/backup_dialog.Say.names_return: An older copy may still have the name of a donor who's now anonymous.": "Una copia anterior puede tener todavía el nombre de un donante que ahora es anónimo.",
  "site/src/views/backup_dialog.Say.open: Open a copy": "Abrir una copia",
  "site/src/views/backup_dialog.Say.thanks_return: Families thanked since the copy was made will come up again.": "Las familias a las que se agradeció después de hacer la copia volverán a salir.",
  "site/src/views/backup_dialog.Say.unreadable: That file isn't a dance from this page. Nothing was changed.": "Ese archivo no es un baile de esta página. No se cambió nada.",
  "site/src/views/break_notice.Say.heading: A break is due": "Es hora de un descanso",
  "site/src/views/break_notice.Say.read_now: Read it now": "Leer ahora",
  "site/src/views/dance_menu.Say.ask_to_erase: Erase the program, the padrinos and every card?": "¿Borrar el programa, los padrinos y todas las tarjetas?",
  "site/src/views/dance_menu.Say.ask_to_restart: Start the night over?": "¿Reiniciar la noche?",
  "site/src/views/dance_menu.Say.back_up: Back up, or move to another device": "Respaldar o pasar a otro dispositivo",
  "site/src/views/dance_menu.Say.confirm_erase: Erase everything": "Borrar todo",
  "site/src/views/dance_menu.Say.confirm_restart: Start over": "Reiniciar",
  "site/src/views/dance_menu.Say.erase: Erase this dance": "Borrar este baile",
  "site/src/views/dance_menu.Say.more: More": "Más",
  "site/src/views/dance_menu.Say.restart: Start the night over": "Reiniciar la noche",
  "site/src/views/dance_menu.Say.restarting: The program and the padrinos stay. Arrivals and thanks are forgotten, as after a rehearsal.": "El programa y los padrinos se quedan. Se borran las llegadas y los agradecimientos, como después de un ensayo.",
  "site/src/views/door.Say.add: Add padrino": "Agregar padrino",
  "site/src/views/door.Say.arrive: Check in": "Recibir",
  "site/src/views/door.Say.arrive_named: Check in {name}": "Recibir a {name}",
  "site/src/views/door.Say.expected: Not here yet": "Aún no llega",
  "site/src/views/door.Say.gone: Has left": "Ya se fue",
  "site/src/views/door.Say.heading: At the door": "En la puerta",
  "site/src/views/door.Say.here: In the hall": "En el salón",
  "site/src/views/door.Say.leaves_at: Leaves at {time}": "Salida: {time}",
  "site/src/views/door.Say.leaving: Leaving": "Ya se va",
  "site/src/views/door.Say.no_match: Nobody on the list has that name.": "Nadie en la lista tiene ese nombre.",
  "site/src/views/door.Say.nobody: There's nobody to mark yet.": "Todavía no hay a quién marcar.",
  "site/src/views/door.Say.search: Find a family": "Buscar una familia",
  "site/src/views/door.Say.tally: {here} of {total} in the hall": "{here} de {total} en el salón",
  "site/src/views/door.Say.thanked: Thanked": "Gracias dadas",
  "site/src/views/garland.Say.progress: Padrinos thanked: {thanked} of {total}": "Padrinos mencionados: {thanked} de {total}",
  "site/src/views/gift_fields.Say.all_evening: All evening": "Toda la noche",
  "site/src/views/gift_fields.Say.another_gift: Add another gift": "Agregar otro donativo",
  "site/src/views/gift_fields.Say.english: Gift in English": "Donativo en inglés",
  "site/src/views/gift_fields.Say.legend: Gift {number}": "Donativo {number}",
  "site/src/views/gift_fields.Say.moment: When it appears": "Cuándo aparece",
  "site/src/views/gift_fields.Say.remove: Remove gift {number}": "Quitar el donativo {number}",
  "site/src/views/gift_fields.Say.spanish: Gift in Spanish": "Donativo en español",
  "site/src/views/leaving_warning.Say.heading: Leaving soon, and not thanked yet": "Por irse, y falta agradecerles",
  "site/src/views/leaving_warning.Say.leaves_at: leaves at {time}": "salida: {time}",
  "site/src/views/leaving_warning.Say.leaving_now: leaving now": "ya se va",
  "site/src/views/leaving_warning.Say.thank_now: Thank them now": "Agradecer ahora",
  "site/src/views/masthead.Say.program: Program": "Programa",
  "site/src/views/masthead.Say.screens: Screens": "Pantallas",
  "site/src/views/masthead.Say.sponsors: Padrinos": "Padrinos",
  "site/src/views/masthead.Say.tagline: The host's thank-you cards": "Tarjetas para quien conduce el baile",
  "site/src/views/masthead.Say.tonight: Tonight": "El baile",
  "site/src/views/program_screen.Say.acts: Acts": "Números",
  "site/src/views/program_screen.Say.add: Add act": "Agregar número",
  "site/src/views/program_screen.Say.ask_to_remove: Remove {act}?": "¿Quitar {act}?",
  "site/src/views/program_screen.Say.association: Association": "Club o asociación",
  "site/src/views/program_screen.Say.begun: Introduced": "Presentado",
  "site/src/views/program_screen.Say.break_count: {breaks, plural, one {# break} other {# breaks}}": "{breaks, plural, one {# descanso} other {# descansos}}",
  "site/src/views/program_screen.Say.change: Edit {act}": "Editar {act}",
  "site/src/views/program_screen.Say.confirm_removal: Remove": "Quitar",
  "site/src/views/program_screen.Say.full: This dance has no room for another act.": "En este baile ya no cabe otro número.",
  "site/src/views/program_screen.Say.heading: The program": "El programa",
  "site/src/views/program_screen.Say.lead: You'll get a card to read before each act and in each of its breaks, and one more to close the night.": "Tendrás una tarjeta para leer antes de cada número y en cada uno de sus descansos, y otra para cerrar la noche.",
  "site/src/views/program_screen.Say.length: {minutes} min": "{minutes} min",
  "site/src/views/program_screen.Say.no_acts: No acts yet. Add them in the order that they'll happen.": "Aún no hay números. Agrégalos en el orden en que se presentarán.",
  "site/src/views/program_screen.Say.onward: On to the padrinos": "Seguir con los padrinos",
  "site/src/views/program_screen.Say.removal: Its padrinos will still be thanked, at another moment.": "A sus padrinos se les darán las gracias en otro momento.",
  "site/src/views/program_screen.Say.remove: Remove {act}": "Quitar {act}",
  "site/src/views/program_screen.Say.starts_at: First act starts at": "Hora de inicio",
  "site/src/views/prompter.Say.back: Go back": "Regresar",
  "site/src/views/prompter.Say.done: I've read it": "Ya la leí",
  "site/src/views/prompter.Say.label: Prompter": "Apuntador",
  "site/src/views/prompter.Say.out_of_date: This card is out of date, because of a change in another tab.": "Esta tarjeta ya no está al día, por un cambio en otra pestaña.",
  "site/src/views/prompter.Say.put_down: I didn't read it": "No la leí",
  "site/src/views/reader.Say.anonymous: Anonymous donor": "Donante anónimo",
  "site/src/views/reader.Say.closing: The last card": "La última tarjeta",
  "site/src/views/reader.Say.in_break: {act} · break {number} of {breaks}": "{act} · descanso {number} de {breaks}",
  "site/src/views/reader.Say.pause: A pause": "Una pausa",
  "site/src/views/reader.Say.removed_act: An act that was removed": "Un número que se quitó",
  "site/src/views/sponsor_fields.Say.anonymous: Keep this donor anonymous": "Mantener su anonimato",
  "site/src/views/sponsor_fields.Say.anonymous_hint: No name is kept. Keep it out of the gifts and the acts too, since those are read aloud.": "No se guarda ningún nombre. Tampoco lo escribas en los donativos ni en los números del programa, porque se leen en voz alta.",
  "site/src/views/sponsor_fields.Say.leaves_at: Leaving early? At what time": "¿Se va temprano? A qué hora",
  "site/src/views/sponsor_fields.Say.long_note: “How to say it” can have {most} characters at most. Shorten it, and save again.": "En “Cómo se pronuncia” caben {most} caracteres como máximo. Acórtalo y vuelve a guardar.",
  "site/src/views/sponsor_fields.Say.name: Name, as you'll say it": "Nombre, tal como lo dirás",
  "site/src/views/sponsor_fields.Say.note: How to say it": "Cómo se pronuncia",
  "site/src/views/sponsor_form.Say.already_thanked: This donor has already been thanked anonymously.": "A este donante ya se le agradeció de forma anónima.",
  "site/src/views/sponsor_form.Say.changed_elsewhere: Nothing was saved, because another tab has changed this padrino. Cancel, and look again.": "No se guardó nada, porque este padrino cambió en otra pestaña. Cancela y vuelve a revisarlo.",
  "site/src/views/sponsor_form.Say.edit_heading: Edit padrino": "Editar padrino",
  "site/src/views/sponsor_form.Say.evening_over: The last card has been read. Take it back to add someone.": "Ya se leyó la última tarjeta. Márcala como no leída para agregar a alguien.",
  "site/src/views/sponsor_form.Say.list_full: This dance has no room for another padrino.": "En este baile ya no cabe otro padrino.",
  "site/src/views/sponsor_form.Say.new_heading: New padrino": "Nuevo padrino",
  "site/src/views/sponsor_form.Say.save: Save padrino": "Guardar padrino",
  "site/src/views/sponsor_form.Say.thanked_meanwhile: Nothing was saved, because another tab has just thanked this padrino.": "No se guardó nada, porque a este padrino se le acaba de agradecer en otra pestaña.",
  "site/src/views/sponsor_form.Say.unknown_sponsor: This padrino is no longer on the list.": "Este padrino ya no está en la lista.",
  "site/src/views/sponsor_form.Say.was_thanked: They've already been thanked, and won't be on another card.": "Ya se le dieron las gracias, y no saldrá en otra tarjeta.",
  "site/src/views/sponsor_questions.Say.correction: It's a correction": "Es una corrección",
  "site/src/views/sponsor_questions.Say.gives_away: “{text}” would be read aloud, and has this donor's name in it.": "“{text}” se leería en voz alta, y lleva el nombre de este donante.",
  "site/src/views/sponsor_questions.Say.namesake: {name} is already on the list, and should only be thanked once.": "{name} ya está en la lista, y hay que agradecerle una sola vez.",
  "site/src/views/sponsor_questions.Say.other_family: It's someone else": "Es alguien más",
  "site/src/views/sponsor_questions.Say.renamed: {name} has already been thanked. Is the new name a correction, or someone else who's still to be thanked?": "A {name} ya se le dieron las gracias. ¿El nombre nuevo es una corrección, o es alguien más a quien falta agradecer?",
  "site/src/views/sponsor_questions.Say.same_family: Add the gift to them": "Sumarle este donativo",
  "site/src/views/sponsor_questions.Say.save_anyway: That isn't about them. Save": "No se refiere al donante. Guardar",
  "site/src/views/sponsor_questions.Say.thanked: Already thanked.": "Ya se le dieron las gracias.",
  "site/src/views/sponsor_questions.Say.unannounced: Already thanked, so the new gift won't be announced.": "Ya se le dieron las gracias, así que el nuevo donativo no se anunciará.",
  "site/src/views/sponsor_questions.Say.waiting: Not thanked yet.": "Falta agradecerle.",
  "site/src/views/sponsors_screen.Say.actions: Actions": "Acciones",
  "site/src/views/sponsors_screen.Say.add: Add padrino": "Agregar padrino",
  "site/src/views/sponsors_screen.Say.ask_to_remove: Remove this padrino?": "¿Quitar a este padrino?",
  "site/src/views/sponsors_screen.Say.change: Edit {name}": "Editar a {name}",
  "site/src/views/sponsors_screen.Say.gifts: Gifts": "Donativos",
  "site/src/views/sponsors_screen.Say.heading: The padrinos": "Los padrinos",
  "site/src/views/sponsors_screen.Say.lead: Each name is read exactly as you write it here, in both languages.": "Cada nombre se lee tal como lo escribas aquí, en los dos idiomas.",
  "site/src/views/sponsors_screen.Say.name: Name": "Nombre",
  "site/src/views/sponsors_screen.Say.nobody: No padrinos yet. Add everyone who gave, even those who can't come.": "Aún no hay padrinos. Agrega a todos los que cooperaron, aunque no puedan venir.",
  "site/src/views/sponsors_screen.Say.onward: On to tonight": "Ir al baile",
  "site/src/views/sponsors_screen.Say.pending: Not yet": "Pendiente",
  "site/src/views/sponsors_screen.Say.removal: {name} won't be on any card.": "{name} no saldrá en ninguna tarjeta.",
  "site/src/views/sponsors_screen.Say.remove: Remove {name}": "Quitar a {name}",
  "site/src/views/sponsors_screen.Say.thanked_at: Thanked at {time}": "Hecho: {time}",
  "site/src/views/sponsors_screen.Say.thanks: Thanks": "Agradecimiento",
  "site/src/views/timeline.Say.ask_to_take_back: Take this card back?": "¿Marcar esta tarjeta como no leída?",
  "site/src/views/timeline.Say.ask_to_take_back_skip: Take this skip back?": "¿Recuperar este descanso?",
  "site/src/views/timeline.Say.confirm_taking_back: Yes, take it back": "Sí, no se leyó",
  "site/src/views/timeline.Say.confirm_taking_back_skip: Yes, take it back": "Sí, recuperarlo",
  "site/src/views/timeline.Say.end_early: Skip to the last card": "Ir a la última tarjeta",
  "site/src/views/timeline.Say.heading: The whole evening": "La noche completa",
  "site/src/views/timeline.Say.lead: The cards to come change as families arrive and leave.": "Las tarjetas que faltan cambian según llegan y se van las familias.",
  "site/src/views/timeline.Say.no_names: No names on this card": "Esta tarjeta no lleva nombres",
  "site/src/views/timeline.Say.not_here: not here": "no está",
  "site/src/views/timeline.Say.take_back: Take back": "No se leyó",
  "site/src/views/timeline.Say.take_back_skip: Take back": "Deshacer",
  "site/src/views/timeline.Say.taking_back: Do this only if you didn't read it aloud, since its names will come up again.": "Hazlo solo si no la leíste en voz alta, porque sus nombres volverán a salir.",
  "site/src/views/timeline.Say.taking_back_skip: The break will be your next card again.": "El descanso volverá a ser tu próxima tarjeta.",
  "site/src/views/timeline.Say.was_read: Read": "Leída",
  "site/src/views/timeline.Say.was_skipped: Skipped": "Se saltó",
  "site/src/views/tonight_screen.Say.fill_pause: Fill a pause": "Llenar pausa",
  "site/src/views/tonight_screen.Say.finished: Every padrino has been thanked.": "Ya se agradeció a todos los padrinos.",
  "site/src/views/tonight_screen.Say.next_card: Your next card": "Tu próxima tarjeta",
  "site/src/views/tonight_screen.Say.no_acts: Add some acts to the program, or all the thanks will be on one card.": "Agrega números al programa, o todos los agradecimientos quedarán en una sola tarjeta.",
  "site/src/views/tonight_screen.Say.nobody_waits: Nobody in the hall is waiting for thanks.": "No falta agradecer a nadie de los que están en el salón.",
  "site/src/views/tonight_screen.Say.read: Read this card": "Leer tarjeta",
  "site/src/views/tonight_screen.Say.skip_break: Skip this break": "Saltar este descanso",
  "site/src/views/tonight_screen.Say.tally: {sponsors, plural, one {# padrino} other {# padrinos}}, {cards, plural, one {# card} other {# cards}}, and nobody twice.": "{sponsors, plural, one {# padrino} other {# padrinos}}, {cards, plural, one {# tarjeta} other {# tarjetas}} y nadie repetido.",
  "site/src/views/tonight_screen.Say.to_door: Check families in": "Recibir a las familias",
  "site/src/views/unsaved.Say.question: Leave without saving what you typed?": "¿Salir sin guardar lo que escribiste?",
  "site/src/views/welcome.Say.enter: Enter the program and the gifts.": "Anota el programa y los donativos.",
  "site/src/views/welcome.Say.example: An example of a card": "Un ejemplo de tarjeta",
  "site/src/views/welcome.Say.heading: Never forget a padrino.": "Que no se te olvide ningún padrino.",
  "site/src/views/welcome.Say.mark: Mark families as they arrive.": "Marca a las familias conforme llegan.",
  "site/src/views/welcome.Say.pitch: Between acts, your next card is ready in Spanish and English. It thanks each family once, near the moment that their gift appears, and while they're in the hall to hear it.": "Entre número y número, tu próxima tarjeta está lista en español y en inglés. Agradece a cada familia una sola vez, cerca del momento en que se luce su donativo y mientras está en el salón para oírlo.",
  "site/src/views/welcome.Say.plan: Plan my dance": "Planear mi baile",
  "site/src/views/welcome.Say.read: Take the microphone, and read.": "Toma el micrófono y lee.",
  "site/src/views/welcome.Say.try_sample: Try a sample dance": "Probar con un ejemplo",
  "text: (what you haven't saved will be lost)": "(se perderá lo que no hayas guardado)",
  "text: A change wasn't kept, because its item has been closed, replaced or removed.": "Un cambio no se guardó, porque su elemento se cerró, se reemplazó o se quitó.",
  "text: An act lasts from 1 to 1440 minutes.": "Un número dura de 1 a 1440 minutos.",
  "text: Cancel": "Cancelar",
  "text: Dismiss": "Cerrar",
  "text: Enter the year in full.": "Escribe el año completo.",
  "text: No matches": "Sin coincidencias",
  "text: OK": "Aceptar",
  "text: Part of it may have been done, so please check.": "Puede que se haya hecho una parte. Revísalo, por favor.",
  "text: Reload": "Recargar",
  "text: Something went wrong.": "Algo salió mal.",
  "text: Suggestions": "Sugerencias",
  "text: That could be two numbers. Write {whole} or {decimal}.": "Eso puede leerse como dos números. Escribe {whole} o {decimal}.",
  "text: This browser is too old for this page, so parts of it may not work.": "Este navegador es muy antiguo para esta página, y puede que algunas partes no funcionen.",
  "text: This isn't valid.": "Esto no es válido.",
  "text: This may or may not have been saved. Please check.": "No se sabe si esto se guardó. Revísalo, por favor.",
  "text: This page changed before you could answer “{text}”": "La página cambió antes de que respondieras a “{text}”",
  "text: This page did not load fully.": "La página no se cargó por completo.",
  "text: This page has changed, and your text may not have been saved. You had typed: “{text}”": "La página cambió, y puede que tu texto no se haya guardado. Habías escrito: “{text}”",
  "text: You typed {typed}, which this field would take for {value}.": "Escribiste {typed}, y este campo lo tomaría como {value}.",
  "text: Your changes couldn't be saved on this device.": "No se pudieron guardar tus cambios en este dispositivo."
}
