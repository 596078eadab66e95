# fourboards

Plans and rehearses a two-slot firmware update of a washing machine's four boards.
