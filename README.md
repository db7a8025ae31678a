# Index Change Review Board

An HTTP service where developers propose database indexes, and table owners approve them within storage budgets. It's being built: so far the administrator can register developers.
