// Who is calling, and what they may change. The four jobs are parts of one module, so that the
// tables and the callers' fields stay private to it.

import error
import json { Json }
import keys
import sql { Row }
import server/auth
import server/db { Tx }
import server/http { SignedIn, Staff }
import server/row_ids
import server/tables
import server/verbs

part access/roles, access/sign_in, access/tokens, access/tables
