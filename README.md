# zupu

Replaces descriptions of rare name characters, such as ⿰木⿱日月, with one code for each form.
