// What the user already knows of the layout. The search is only for the rest.
import ./periods { RecordLength }

pub data Known { length: RecordLength? = none }
