[Sales]
Pipeline review: A weekly sync where AEs check that their pipeline will cover quota, and raise any blockers with the PM before it is too late.
Account executive (AE): The seller who turns leads into customers.
Pipeline: All the opportunities that might close this quarter.
Opportunity: A lead who has asked for a price.
Lead: Someone who might buy from us.
Close: Get a signature.
Quota: The ARR that one seller should bring in.
Discovery call: A first talk with a lead, to see if they fit the ICP.
Ideal customer profile: The kind of company that buys quickly and seldom churns.
Land and expand: Close a small statement of work now, and grow the ARR later.

[Engineering]
Pipeline: The automatic steps that test each PR and then deploy it.
Pull request (PR): A change to the code, waiting for a lead to approve it.
Lead: The engineer who guides a team.
Deploy: Put new code into production.
Production (prod): The copy of our software that customers use.
Hotfix: A PR that skips the backlog and goes straight into the pipeline, to end an incident.
Incident: A fault in production that puts our SLAs at risk.
Tech debt: Old hotfixes and shortcuts that slow down every sprint.

[Finance]
Runway: How many months our cash will last at today's burn rate.
Burn rate: A month's OpEx, less its recognized revenue.
Operating expenses (OpEx): What it costs to keep the company running.
Close: The monthly job of settling accruals and finishing the P&L.
Accrual: A cost that we count before its bill arrives.
Profit and loss (P&L): The report that sets recognized revenue against OpEx.
Recognized revenue: Any ARR that is no longer deferred revenue.
Deferred revenue: Money that we have been paid, held as a contract liability.
Contract liability: Work that we owe before we can book recognized revenue.

[Product]
Product manager (PM): The person who decides what goes on the roadmap.
Roadmap: The epics that we hope to finish this quarter.
Epic: A group of user stories too big for one sprint.
User story: One small thing that a customer wants to do.
Launch: The day when a finished epic gets some PR.

[Marketing]
Public relations (PR): Getting the press to write about us.
Lead: Anyone who has given us an email address.
Funnel: The steps from stranger to lead to customer.
Campaign: A run of adverts that fills the funnel before a launch.

[Operations]
Project manager (PM): The person who keeps a statement of work on schedule.

[General]
Sync: A short meeting to reach alignment.
Alignment: Having buy-in from everyone.
Buy-in: What people give once there is alignment.
Blocker: Anything that stops your work.
Quarter: Three months of the company's year.
Annual recurring revenue (ARR): What our subscribers pay in a year.
Churn: Stop being a customer.
Sprint: Two weeks of work, taken from the backlog.
Backlog: The list of work that is waiting its turn.
Statement of work: A contract that says what we will do, and by when.
Service level agreement (SLA): Our promise of how seldom things will break.
North star: The goal that all our OKRs ladder up to.
Objectives and key results (OKRs): Each quarter's targets, chosen to move the needle.
Move the needle: Make progress toward the north star.
Ladder up: Help with a larger goal.
Synergy: A win-win that brings a value-add.
Value-add: Anything that unlocks synergies.
Win-win: A value-add for both sides.
