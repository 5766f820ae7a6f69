import ../../state/asking
import ../../state/book
import ./help { Help }
import ./link_form { LinkForm }
import ./pallets_form { PalletsForm }
import ./rename_form { RenameForm }
import ./season_forms { CalendarForm, FileForm }

pub view OpenForm() {
  form = asking.shown else return

  match form {
    :help => <Help/>
    :link => <LinkForm/>
    :dates => <CalendarForm is_new={false}/>
    :new_season => <CalendarForm is_new={true}/>
    :file => <FileForm/>
    :pallets => <PalletsForm/>
    :rename(stand) => if stand < book.records.colonies.size { <RenameForm stand={stand}/> }
  }
}
