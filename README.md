# Domain Transfer Desk

An HTTP service where registrars request, approve and reject transfers of domain names.
