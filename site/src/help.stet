// What's too long to stand above a list.

pub view Help() {
  <div class="help">
    <details><summary>"How a spreadsheet's columns are read"</summary><ColumnsHelp/></details>
    <details><summary>"How sections are kept apart"</summary><SectionsHelp/></details>
  </div>
}

view ColumnsHelp() {
  <ul>
    <li>
      "A line of the register with titles for both a plot and a name says how to read the lines "
      "below, until the next such line. Case, punctuation and the order of the columns don't matter."
    </li>
    <li>
      "The place is under Section, Row, and Plot or Grave. The name is under Name, Deceased, "
      "Surname, Last name, Forenames or First name. A death is under Died or Date of death, and a "
      "burial under Buried, Date of burial, Burial date, Date or Year."
    </li>
    <li>
      "The year of death is compared, and has to be the stone's. Without one, the burial's is "
      "compared, and may be a year later. A year needs all four figures."
    </li>
    <li>
      "Remarks, Notes, Comments and any column with another title are shown, but never compared. "
      "A cell can still put another plot in doubt: write " <code>"also A2"</code> ", and not "
      <code>"also 2"</code> "."
    </li>
    <li>
      "A plot is vacant only if its name says so, and it has no death, burial or remark. A blank "
      "name is still a burial."
    </li>
    <li>
      "Cells are split as the titles are: at tabs, or else semicolons, or else commas. Put quotes "
      "around a cell that has one of those. A blank cell isn't filled in from the line above."
    </li>
    <li>
      "A line has no place if it has too many cells or no readable plot, or if the titles give the "
      "section, row, plot, death or burial twice. But under just a plot, a name and a date, in that "
      "order, a line without three cells is read as if there were no titles."
    </li>
    <li>
      "Under titles with a section, give a line that you add a cell for each. One with just a "
      "place, a name and a year has no section, and nor has one with too few cells and no place."
    </li>
  </ul>
}

view SectionsHelp() {
  <ul>
    <li>
      "In either list, a heading such as "
      <code>"Section Old"</code>
      " or "
      <code>"Section 2"</code>
      " ends the row, and holds until the next. A filled Section cell outranks it."
    </li>
    <li>
      "Its name has up to three words and no year. Case doesn't matter, but spell it alike in both "
      "lists, and give the row a heading of its own. To go on later, write "
      <code>"Section Old continued"</code> " and then the row."
    </li>
    <li>
      "A plot is its section, row and number. No stone is matched or moved to another section, so "
      "notes with no section match nothing that has one."
    </li>
    <li>
      "A line of either list puts plots in doubt in its own section, and in any that it names, as "
      "in "
      <code>"also Section 2 A4"</code>
      ". If it has no section, it does so in all, and its own "
      "plot is in doubt in each."
    </li>
  </ul>
}
